// Compares the schedule with a plain model, which keeps no stamps and searches every tile.
import ../core/grid { Point, Region }
import ../core/options { Options }
import ../core/schedule { Pass, Schedule }

// Five tiles in a row, each of 10 by 10 pixels.
const tile_count = 5

const strip = Options {
  width: 50,
  height: 10,
  tile_size: 10,
  max_samples: 7,
  samples_per_pass: 2,
  noise_weight: 8,
  focus_weight: 3,
  focus_radius: 16,
}

type Column = Int where -5 <= it <= 55
type Sixteenths = Int where 0 <= it <= 16

// A u8 picks one of the passes that are out.
type Step =
  | hand_out
  | run(Sixteenths)
  | finish(u8, Sixteenths)
  | give_back(u8)
  | change(Column, Column)
  | focus(Column?)

data ModelTile { has_coarse: Bool = false, samples: Int = 0, noise: F64 = 1.0, waited: Int = 0 }
data Loan { pass: Pass, is_withdrawn: Bool = false }
type Model { tiles: List<ModelTile>, loans: List<Loan> = [], focus: Int? = none }

fn Model.is_waiting(self, tile: Int) -> Bool {
  is_out = @loans.any(loan => loan.pass.tile == tile and not loan.is_withdrawn)
  not is_out and @tiles[tile].samples < strip.max_samples
}

fn Model.score(self, tile: Int) -> Int {
  var closeness = 0.0
  if @focus is some(x) {
    distance = F64(max(max(10 * tile - x, x - (10 * tile + 9)), 0))
    closeness = (65_536.0 * 256.0 / (256.0 + distance * distance)).floor() / 65_536.0
  }

  rounds = 8.0 * @tiles[tile].noise + 3.0 * closeness
  @tiles[tile].waited + ((rounds * F64(tile_count)).to_int() else panic("it's finite"))
}

fn hand_out(edit schedule: Schedule, edit model: Model) -> Bool {
  waiting = List.filled_by(tile_count, tile => tile).filter(tile => model.is_waiting(tile))
  coarse = waiting.filter(tile => not model.tiles[tile].has_coarse)
  allowed = if coarse.is_empty() { waiting } else { coarse }
  pass = schedule.hand_out() else {
    expect waiting.is_empty()
    return false
  }

  expect allowed.has(pass.tile)
  expect allowed.all(other => model.score(other) <= model.score(pass.tile))
  expect pass.is_coarse() == not coarse.is_empty()
  expect pass.first_sample == model.tiles[pass.tile].samples
  model.loans.push(Loan { pass })
  for edit tile in model.tiles { tile.waited += 1 }
  true
}

fn finish(edit schedule: Schedule, edit model: Model, at: Int, noise: Sixteenths) {
  loan = model.loans.remove(at)
  expect schedule.finish(loan.pass, noise * 4096) == not loan.is_withdrawn
  if loan.is_withdrawn { return }

  edit tile = model.tiles[loan.pass.tile]
  samples = tile.samples + loan.pass.samples
  tile = ModelTile { has_coarse: true, samples, noise: F64(noise) / 16.0 }
}

fn change(edit schedule: Schedule, edit model: Model, left: Int, right: Int) {
  schedule.change([Region { left, top: 3, right, bottom: 4 }])
  for x in max(left, 0)..min(right, strip.width) {
    tile = x / 10
    keeps_place = model.is_waiting(tile) and not model.tiles[tile].has_coarse
    if not keeps_place { model.tiles[tile] = ModelTile {} }
    for edit loan in model.loans {
      if loan.pass.tile == tile { loan.is_withdrawn = true }
    }
  }
}

fn take_step(edit schedule: Schedule, edit model: Model, step: Step) {
  out = model.loans.size
  match step {
    :hand_out => _ = hand_out(edit schedule, edit model)
    :run(noise) => if hand_out(edit schedule, edit model) {
      finish(edit schedule, edit model, out, noise)
    }
    :finish(pick, noise) => if out > 0 { finish(edit schedule, edit model, Int(pick) % out, noise) }
    :give_back(pick) => if out > 0 { schedule.give_back(model.loans.remove(Int(pick) % out).pass) }
    :change(left, right) => change(edit schedule, edit model, left, right)
    :focus(column) => {
      schedule.set_focus(column.map(x => Point { x, y: 5 }))
      model.focus = column
    }
  }

  expect schedule.covered_tiles == model.tiles.count(tile => tile.has_coarse)
  expect schedule.complete_tiles == model.tiles.count(tile => tile.samples == strip.max_samples)
}

test "the schedule agrees with a plain model" (warm_up: List<Sixteenths>, steps: List<Step>) {
  var schedule = Schedule(strip), model = Model { tiles: List.filled(tile_count, ModelTile {}) }
  for noise in warm_up { take_step(edit schedule, edit model, :run(noise)) }
  for step in steps { take_step(edit schedule, edit model, step) }

  // Whatever came before, the picture is completed.
  while not model.loans.is_empty() or hand_out(edit schedule, edit model) {
    finish(edit schedule, edit model, 0, 1)
  }

  expect model.tiles.all(tile => tile.samples == strip.max_samples)
}
