// Long drags over a complete picture, in simulated time.
import previews { Options, Point, Region }
import ./helpers/costs { Cost, Costs, everything, full_hd }
import ./helpers/drag { Aside, Drag }

fn count_reached(drawn: [List<Region>]) -> Size { Set.of(drawn.flat_map(tiles => tiles)).size }

const off_picture = Region { left: -50, top: 0, right: -1, bottom: 10 }

test "a change off the picture between the moves leaves no tile of a drag undrawn" {
  set_time_limit(120s)
  (side, workers) = each((8, 1), (12, 3))
  aside = each(
    Aside { after: 8ms, regions: [off_picture] },
    Aside { after: 8ms, regions: [] },
    Aside { after: 3ms, regions: [off_picture] },
  )

  area = Region { left: 640, top: 320, right: 640 + 32 * side, bottom: 320 + 32 * side }
  scene: Costs = [Cost { region: everything, sample: 600us }]
  drag = Drag { scene, area, workers, steps: 200, asides: [aside] }
  expect count_reached(drag.play()) == side * side
}

// It has 16 columns of 8 tiles.
const small = Options { ..full_hd, width: 512, height: 256 }

// Drags of these outrun the workers, but a step has time for a row and a coarse pass.
type Columns = Int where 6 <= it <= 12
type SampleUs = Int where 150 <= it <= 750
type Workers = Int where 1 <= it <= 3

// When some changes come in each step, and which of the last four columns each touches.
type AfterMs = Int where 0 <= it < 16
type Beside = Int where 12 <= it < 16
type Asides = List<(AfterMs, Beside?)> where it.size <= 4

fn columns(left: Int, right: Int) -> Region {
  Region { left: 32 * left, top: 0, right: 32 * right, bottom: 256 }
}

fn asides_of(asides: Asides) -> List<Aside> {
  asides.map(((after_ms, beside)) => {
    region = beside.map(column => columns(column, column + 1)) else off_picture
    Aside { after: 1ms * after_ms, regions: [region] }
  })
}

test "changes that touch no tile make no difference to what a drag draws" (
  width: Columns,
  sample_us: SampleUs,
  workers: Workers,
  focus_x: u8?,
  asides: Asides,
) {
  set_time_limit(120s)
  area = columns(0, width)
  scene: Costs = [Cost { region: area, sample: 1us * sample_us }]
  focus = focus_x.map(x => Point { x, y: 100 })
  alone = Drag { options: small, scene, area, workers, focus, steps: 40 }
  unseen = asides_of(asides).map(aside => Aside { ..aside, regions: [off_picture] })
  drawn = alone.play().map(tiles => Set.of(tiles))
  expect Drag { ..alone, asides: unseen }.play().map(tiles => Set.of(tiles)) == drawn
}

test "a drag reaches every tile, whatever changes beside it" (
  width: Columns,
  sample_us: SampleUs,
  beside_us: SampleUs?,
  workers: Workers,
  asides: Asides,
) {
  set_time_limit(120s)
  area = columns(0, width)
  scene: Costs = [
    Cost { region: area, sample: 1us * sample_us },
    Cost { region: everything, sample: 1us * (beside_us else 0) },
  ]

  // That's two steps for each tile of the picture.
  drag = Drag { options: small, scene, area, workers, steps: 512, asides: asides_of(asides) }
  for half in drag.play().chunks(256) { expect count_reached(half) == 8 * width }
}

// Expects just so many tiles to be drawn, and each of them at least once in any 30 steps.
fn expect_all_keep_being_drawn(drawn: [List<Region>], tiles: Size) {
  var last_drawn = Map<Region, Int>()
  for at, regions in drawn {
    for region in regions {
      expect at - (last_drawn.get(region) else -1) <= 30
      last_drawn[region] = at
    }
  }

  expect last_drawn.size == tiles and last_drawn.all((_, at) => drawn.size - at <= 30)
}

test "a slow tile under the focus for each worker doesn't freeze a drag" {
  set_time_limit(120s)
  (workers, side, focus) = each((1, 1, Point { x: 976, y: 528 }), (3, 2, Point { x: 992, y: 544 }))
  region = Region { left: 960, top: 512, right: 960 + 32 * side, bottom: 512 + 32 * side }
  drawn = Drag { scene: [Cost { region, sample: 1500us }], workers, focus, steps: 300 }.play()
  expect_all_keep_being_drawn(drawn[100..], 2040 - side * side)
}

test "a large slow object doesn't freeze a drag, and is covered once that has ended" {
  set_time_limit(120s)
  focus = each(none, some(Point { x: 976, y: 528 }))
  drawn =
    Drag { scene: [costs.object], workers: each(1, 3), focus, steps: 500, rest: 2500ms }.play()
  expect_all_keep_being_drawn(drawn[400..], 1940)
}

// Some tiles of the first 12 columns. They're too slow for a step, which has time for their row.
type Glass = List<u8> where 1 <= it.size <= 30
type SlowUs = Int where 1001 <= it <= 3500

fn costs_of(glass: Glass, slow_us: SlowUs) -> Costs {
  Set.of(glass.map(pick => Int(pick) % 96)).map(tile => {
    (left, top) = (tile % 12 * 32, tile / 12 * 32)
    Cost { region: Region { left, top, right: left + 32, bottom: top + 32 }, sample: 1us * slow_us }
  })
}

test "wherever the slow tiles and the focus are, most steps of a long drag draw all the others" (
  glass: Glass,
  slow_us: SlowUs,
  workers: Workers,
  focus: (u8, u8)?,
  asides: Asides,
) {
  set_time_limit(120s)
  scene = costs_of(glass, slow_us)

  // Learning that a tile is slow may take the length of its pass, and three steps more.
  steps_to_learn = scene.size * (slow_us.ceil_div(1000) + 3)
  drag = Drag {
    options: small,
    scene,
    area: columns(0, 12),
    workers,
    focus: focus.map(((x, y)) => Point { x: 2 * Int(x), y }),
    earlier: List.filled(steps_to_learn, scene),
    steps: 64,
    asides: asides_of(asides),
  }

  drawn = drag.play()
  expect drawn.count(tiles => tiles.size == 96 - scene.size) >= 48
  expect_all_keep_being_drawn(drawn, 96 - scene.size)
}

// The others go out in batches, and are never all done in a step.
type QuickUs = Int where 10 <= it <= 60

test "slow tiles cost a drag that outruns its workers less than two fifths of what it draws" (
  glass: Glass,
  slow_us: SlowUs,
  quick_us: QuickUs,
  workers: Workers,
  focus_x: u8?,
) {
  set_time_limit(120s)
  others: Costs = [Cost { region: everything, sample: 1us * quick_us }]
  scene = costs_of(glass, slow_us) + others
  options = Options { ..small, width: 1024, height: 512 }
  focus = focus_x.map(x => Point { x, y: 100 })
  plain = Drag { options, scene: others, workers, focus, earlier: [others, others], steps: 32 }
  slowed = Drag { ..plain, scene, earlier: List.filled(12 * scene.size + 100, scene) }
  expect 5 * slowed.play().sum(tiles => tiles.size) > 3 * plain.play().sum(tiles => tiles.size)
}

type PeriodMs = Int where 1 <= it <= 4

// Each of those changes that cuts a pass short brings the slow tiles' next turn nearer.
test "quick changes over slow tiles beside a drag don't freeze it" (
  glass: Glass,
  slow_us: SlowUs,
  beside_us: SampleUs,
  workers: Workers,
  focus_x: u8?,
  period_ms: PeriodMs,
) {
  set_time_limit(120s)
  beside = Region { ..columns(12, 16), bottom: 32 }
  scene = costs_of(glass, slow_us) + [Cost { region: beside, sample: 1us * (beside_us + 100) }]
  drag = Drag {
    options: small,
    scene,
    area: columns(0, 12),
    workers,
    focus: focus_x.map(x => Point { x: 2 * Int(x), y: 0 }),
    earlier: List.filled(8 * scene.size, scene),
    steps: 64,
    asides: List.filled_by(16 / period_ms, at => Aside {
      after: 1ms * (at * period_ms),
      regions: [beside],
    }),
  }

  expect_all_keep_being_drawn(drag.play(), 96 - costs_of(glass, slow_us).size)
}

// The others are never all done in a step, so there's no time to spare for the slow ones.
test "a tile that has been too slow is reached once it isn't, even beside some that still are" (
  glass: Glass,
  lasting: Glass?,
  slow_us: SlowUs,
  sample_us: SampleUs,
  workers: Workers,
) {
  set_time_limit(120s)
  others: Costs = [Cost { region: everything, sample: 1us * sample_us }]
  slow = lasting.map(tiles => costs_of(tiles, slow_us)) else []
  earlier = List.filled(200, slow + costs_of(glass, slow_us) + others)
  drag = Drag {
    options: small,
    scene: slow + others,
    area: columns(0, 12),
    workers,
    earlier,
    steps: 600,
  }

  expect count_reached(drag.play()) == 96 - slow.size
}
