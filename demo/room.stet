// A synthetic sampler. It draws a room from above, lit by a window and a lamp. Each sample aims at
// a random point of each light, so soft shadows are noisy and open floor is clean.
import previews { Point, Region, Row, Side }
import shading { Rgb, Vec2, gray, rgb, vec2 }
import splitmix

// Lengths are in meters, and the room is 16 by 9.
const room_width: F32 = 16
const lamp_radius: F32 = 0.22

// The lamp gives no light at all beyond this distance, so moving it changes only part of the room.
const lamp_reach: F32 = 3.2

data Pillar { center: Vec2, radius: F32 }

const pillars = [
  Pillar { center: vec2(3.0, 3.0), radius: 0.35 },
  Pillar { center: vec2(6.3, 3.0), radius: 0.35 },
  Pillar { center: vec2(9.7, 3.0), radius: 0.35 },
  Pillar { center: vec2(13.0, 3.0), radius: 0.35 },
  Pillar { center: vec2(4.6, 6.8), radius: 0.7 },
  Pillar { center: vec2(10.4, 6.2), radius: 0.25 },
  Pillar { center: vec2(12.7, 5.7), radius: 0.3 },
  Pillar { center: vec2(11.8, 6.5), radius: 0.15 },
]

// `width` is the picture's, in pixels.
pub data Room { width: Side, lamp: Vec2 }

fn Room.pixel_at(self, place: Vec2) -> Point {
  pixel = place * (F32(@width) / room_width)
  x = pixel.x.floor().to_int() else panic("places are finite")
  y = pixel.y.floor().to_int() else panic("places are finite")
  Point { x, y }
}

pub fn Room.lamp_pixel(self) -> Point { @pixel_at(@lamp) }

// Returns every pixel that the lamp can light, and one more on each side to allow for rounding.
pub fn Room.lamp_region(self) -> Region {
  first = @pixel_at(@lamp - vec2(lamp_reach, lamp_reach))
  last = @pixel_at(@lamp + vec2(lamp_reach, lamp_reach))
  Region { left: first.x - 1, top: first.y - 1, right: last.x + 2, bottom: last.y + 2 }
}

pub fn sample(room: Room, row: Row, edit colors: [Rgb]) {
  for at, edit color in colors { color = room.sample_pixel(row.x(at), row.y, row.sample) }
}

// The same pixel and sample number always give the same color.
pub fn Room.sample_pixel(self, x: Int, y: Int, sample_number: Size) -> Rgb {
  bits = splitmix.mix(splitmix.mix(u64((y << 24) + x)) +% u64(sample_number))
  inside_pixel = vec2(fraction(bits, 0), fraction(bits, 1))
  place = (vec2(F32(x), F32(y)) + inside_pixel) * (room_width / F32(@width))
  if pillars.any(pillar => (place - pillar.center).length() < pillar.radius) { return gray(0.5) }

  light = gray(0.03)
    + daylight(place, fraction(bits, 2))
    + lamplight(place, @lamp, vec2(fraction(bits, 3), fraction(bits, 4)))
  floor_color(place).times(light)
}

// Returns one of five independent numbers between 0 and 1.
fn fraction(bits: u64, which: Int) -> F32 { (F32((bits >> (12 * which)) & 4095) + 0.5) / 4096.0 }

fn floor_color(place: Vec2) -> Rgb {
  plank = (place.y * 2.5).floor()
  along = place.x / 2.0 + plank * 0.37
  is_gap = shading.fract(place.y * 2.5) < 0.05 or shading.fract(along) < 0.01
  tone = 0.8 + 0.2 * shading.fract(plank * 0.618 + along.floor() * 0.414)
  rgb(0.8, 0.62, 0.45) * if is_gap { 0.45 } else { tone }
}

fn daylight(place: Vec2, along_window: F32) -> Rgb {
  source = vec2(3.5 + 2.5 * along_window, -1.0)
  if is_blocked(place, source) { return shading.black }
  rgb(0.45, 0.7, 1.2) / (1.0 + 0.05 * (source - place).length_squared())
}

fn lamplight(place: Vec2, lamp: Vec2, on_shade: Vec2) -> Rgb {
  squared_distance = (lamp - place).length_squared()
  if squared_distance < lamp_radius * lamp_radius { return gray(4.0) }

  fade = 1.0 - squared_distance / (lamp_reach * lamp_reach)
  source = lamp + (on_shade - vec2(0.5, 0.5)) * (2.0 * lamp_radius)
  if fade <= 0.0 or is_blocked(place, source) { return shading.black }
  rgb(1.3, 1.0, 0.55) * (fade * fade / (1.0 + 0.2 * squared_distance))
}

fn is_blocked(from: Vec2, to: Vec2) -> Bool {
  ray = to - from
  scale = 1.0 / ray.length_squared()
  pillars.any(pillar => {
    nearest = from + ray * shading.saturate((pillar.center - from).dot(ray) * scale)
    (pillar.center - nearest).length_squared() < pillar.radius * pillar.radius
  })
}
