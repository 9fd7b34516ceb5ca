// Compares the schedule with a plain model, which keeps no stamps and searches every tile.
import random
import ../core/grid { Point, Region }
import ../core/options { Options, Quality, TargetNoise }
import ../core/schedule { Pass, Schedule }

// Five tiles in a row, each of 10 by 10 pixels.
const strip = Options {
  width: 50,
  height: 10,
  tile_size: 10,
  max_samples: 7,
  samples_per_pass: 2,
  noise_weight: 8,
  focus_weight: 3,
  focus_radius: 16,
}

type Column = Int where -5 <= it <= 55
type Sixteenths = Int where 0 <= it <= 16
type Most = Int where 1 <= it <= 9
type Fewest = Int where 2 <= it <= 5

fn target_of(sixteenths: Sixteenths) -> TargetNoise { F64(sixteenths) / 16.0 }

// A u8 picks one of the passes that are out.
type Step =
  | hand_out
  | run(Sixteenths)
  | finish(u8, Sixteenths)
  | give_back(u8)
  | change(Column, Column)
  | stopped_batch
  | focus(Column?)
  | quality(Most, Sixteenths?, Fewest)

data ModelTile {
  has_coarse: Bool = false,
  samples: Int = 0,
  noise: F64 = 1.0,
  waited: Int = 0,

  // The coarse passes that changes have cut short since it last finished one.
  cuts: Int = 0,
  is_slow: Bool = false,
}

// If a change cuts its last try short, a tile is slow.
data Loan { pass: Pass, is_last_try: Bool, is_withdrawn: Bool = false }

// Its pictures are like `strip`, but for their quality and their numbers of columns and rows.
type Model {
  options: Options,
  columns: Size,
  tiles: List<ModelTile>,
  loans: List<Loan> = [],

  // Once a change has cut a coarse pass short, the tiles that are changed until a pass goes out.
  just_changed: Set<Int>? = none,

  // The steps since a slow tile last had a turn. One that finishes leaves just one to go.
  steps: Int = 16,
  focus: Point? = none,
}

fn Model.new(options: Options) -> Model {
  (columns, rows) = (options.width / 10, options.height / 10)
  Model { options, columns, tiles: List.filled(columns * rows, ModelTile {}) }
}

fn Model.corner_of(self, tile: Int) -> Point {
  Point { x: 10 * (tile % @columns), y: 10 * (tile / @columns) }
}

fn Model.is_out(self, tile: Int) -> Bool {
  @loans.any(loan => loan.pass.tile == tile and not loan.is_withdrawn)
}

fn Model.has_enough(self, tile: Int) -> Bool {
  ModelTile { samples, noise, .. } = @tiles[tile]
  if samples >= @options.max_samples { return true }
  target = @options.target_noise else return false
  samples >= @options.min_samples and noise <= target
}

fn Model.is_waiting(self, tile: Int) -> Bool { not @is_out(tile) and not @has_enough(tile) }

fn Model.is_complete(self, tile: Int) -> Bool { not @is_out(tile) and @has_enough(tile) }

fn Model.complete_tiles(self) -> Int {
  var count = 0
  for tile in 0..@tiles.size { count += Int(@is_complete(tile)) }
  count
}

fn Model.score(self, tile: Int) -> Int {
  var closeness = 0.0
  if @focus is some(focus) {
    Point { x, y } = @corner_of(tile)
    across = F64(max(max(x - focus.x, focus.x - (x + 9)), 0))
    down = F64(max(max(y - focus.y, focus.y - (y + 9)), 0))
    closeness = (65_536.0 * 256.0 / (256.0 + across * across + down * down)).floor() / 65_536.0
  }

  rounds = 8.0 * @tiles[tile].noise + 3.0 * closeness
  @tiles[tile].waited + ((rounds * F64(@tiles.size)).to_int() else panic("it's finite"))
}

// Returns the waiting tiles that have been cut short more than once, but aren't known to be slow.
fn cut_again(model: Model) -> List<Int> {
  List.filled_by(model.tiles.size, tile => Int(tile)).filter(tile => {
    model.is_waiting(tile) and model.tiles[tile].cuts > 1 and not model.tiles[tile].is_slow
  })
}

fn hand_out(edit schedule: Schedule, edit model: Model) -> Bool {
  waiting = List.filled_by(model.tiles.size, tile => tile).filter(tile => model.is_waiting(tile))
  coarse = waiting.filter(tile => not model.tiles[tile].has_coarse)
  slow = coarse.filter(tile => model.tiles[tile].is_slow)
  others = coarse.filter(tile => not slow.has(tile))
  cut_short = others.filter(tile => model.tiles[tile].cuts > 0)
  is_turn = model.steps >= 16 and not slow.is_empty()
  allowed = if is_turn {
    slow
  } else {
    [cut_again(model), cut_short, others, slow].first_where(tiles => not tiles.is_empty())
      else waiting
  }

  pass = schedule.hand_out() else {
    expect waiting.is_empty()
    return false
  }

  expect allowed.has(pass.tile)
  expect allowed.map(tile => model.score(tile)).max() == model.score(pass.tile)
  expect pass.is_coarse() == not coarse.is_empty()
  expect pass.first_sample == model.tiles[pass.tile].samples
  expect pass.is_coarse()
    or pass.samples
      == min(pass.first_sample.clamp(1, 2), model.options.max_samples - pass.first_sample)
  is_prompt = (model.just_changed.take() else Set()).has(pass.tile)
  is_last_try = is_prompt or (slow.has(pass.tile) and not is_turn)
  if is_turn { model.steps = 0 }
  model.loans.push(Loan { pass, is_last_try })
  for edit tile in model.tiles { tile.waited += 1 }
  true
}

fn finish(edit schedule: Schedule, edit model: Model, at: Int, noise: Sixteenths) {
  loan = model.loans.remove(at)
  expect schedule.finish(loan.pass, F64(noise) / 16.0) == not loan.is_withdrawn
  if loan.is_withdrawn { return }

  if model.tiles[loan.pass.tile].is_slow { model.steps = max(model.steps, 15) }
  edit tile = model.tiles[loan.pass.tile]
  samples = tile.samples + loan.pass.samples
  tile = ModelTile { has_coarse: true, samples, noise: F64(noise) / 16.0 }
}

fn change(edit schedule: Schedule, edit model: Model, regions: [Region]) {
  var touched = Set<Int>(), has_cut = false
  for tile in 0..model.tiles.size {
    Point { x, y } = model.corner_of(tile)
    is_touched = regions.any(region => {
      max(x, region.left) < min(x + 10, region.right)
        and max(y, region.top) < min(y + 10, region.bottom)
    })

    if not is_touched { continue }

    touched.add(tile)
    is_cut = model.is_out(tile) and not model.tiles[tile].has_coarse
    has_cut = has_cut or is_cut

    has_another_try = model.loans.any(loan => {
      loan.pass.tile == tile and not loan.is_last_try and not loan.is_withdrawn
    })

    keeps_place = (model.is_waiting(tile) or has_another_try) and not model.tiles[tile].has_coarse
    if not keeps_place { model.tiles[tile] = ModelTile {} }
    if is_cut {
      model.tiles[tile].cuts += 1
      model.tiles[tile].is_slow = not has_another_try
    }

    for edit loan in model.loans {
      if loan.pass.tile == tile { loan.is_withdrawn = true }
    }
  }

  expect schedule.change(regions) == not touched.is_empty()
  if edit model.just_changed is some(tiles) {
    tiles.add_all(touched)
  } else if has_cut {
    model.just_changed = touched
    model.steps += 1
  }
}

fn focus(edit schedule: Schedule, edit model: Model, point: Point?) {
  schedule.set_focus(point)
  model.focus = point
}

fn set_quality(edit schedule: Schedule, edit model: Model, quality: Quality) {
  schedule.set_quality(quality)

  // A complete tile hasn't been waiting.
  for tile in 0..model.tiles.size {
    if model.is_complete(tile) { model.tiles[tile].waited = 0 }
  }

  Quality { max_samples, target_noise, min_samples } = quality
  model.options = Options { ..model.options, max_samples, target_noise, min_samples }
}

fn take_step(edit schedule: Schedule, edit model: Model, step: Step) {
  out = model.loans.size
  match step {
    :hand_out => _ = hand_out(edit schedule, edit model)
    :run(noise) => if hand_out(edit schedule, edit model) {
      finish(edit schedule, edit model, out, noise)
    }
    :finish(pick, noise) => if out > 0 { finish(edit schedule, edit model, Int(pick) % out, noise) }
    :give_back(pick) => if out > 0 { schedule.give_back(model.loans.remove(Int(pick) % out).pass) }
    :change(left, right) => {
      change(edit schedule, edit model, [Region { left, top: 3, right, bottom: 4 }])
    }
    :stopped_batch => {
      schedule.note_stopped_batch()
      if cut_again(model).is_empty() { model.just_changed = none }
    }
    :focus(column) => focus(edit schedule, edit model, column.map(x => Point { x, y: 5 }))
    :quality(max_samples, target, min_samples) => {
      target_noise = target.map(target_of)
      set_quality(edit schedule, edit model, Quality { max_samples, target_noise, min_samples })
    }
  }

  expect schedule.covered_tiles == model.tiles.count(tile => tile.has_coarse)
  expect schedule.complete_tiles == model.complete_tiles()
}

test "the schedule agrees with a plain model" (
  target: Sixteenths?,
  warm_up: List<Sixteenths>,
  steps: List<Step>,
) {
  options = Options { ..strip, target_noise: target.map(target_of), min_samples: 3 }
  var schedule = Schedule(options), model = Model(options)
  for noise in warm_up { take_step(edit schedule, edit model, :run(noise)) }
  for step in steps { take_step(edit schedule, edit model, step) }
  expect_completion(edit schedule, edit model)
}

// Whatever came before, the picture is completed.
fn expect_completion(edit schedule: Schedule, edit model: Model) {
  while not model.loans.is_empty() or hand_out(edit schedule, edit model) {
    finish(edit schedule, edit model, 0, 1)
  }

  expect model.complete_tiles() == model.tiles.size
}

fn any_point(edit rng: random.Rng, options: Options) -> Point {
  Point { x: rng.below(options.width + 40) - 20, y: rng.below(options.height + 40) - 20 }
}

fn any_region(edit rng: random.Rng, options: Options) -> Region {
  Point { x, y } = any_point(edit rng, options)
  Region {
    left: x - rng.below(200),
    top: y - rng.below(20),
    right: x + rng.below(200),
    bottom: y + 5,
  }
}

// These have several groups in a row, the last of them short, or else a group for each tile.
test "the schedule agrees with the model when its tiles are ranked in many groups" (seed: u64) {
  set_time_limit(120s)
  var rng = random.new(seed)
  (columns, rows) = [(35, 2), (17, 3), (1, 19)][rng.below(3)]
  options = Options { ..strip, width: 10 * columns, height: 10 * rows }
  var schedule = Schedule(options), model = Model(options)
  for _ in 0..400 {
    (pick, noise) = (u8(rng.below(256)), rng.below(4))
    match rng.below(100) {
      0..=1 => {
        regions = List.filled_by(rng.below(3), _ => any_region(edit rng, options))
        change(edit schedule, edit model, regions)
      }
      2..=6 => focus(edit schedule, edit model, any_point(edit rng, options))
      7 => focus(edit schedule, edit model, none)
      8..=19 => take_step(edit schedule, edit model, :hand_out)
      20..=27 => take_step(edit schedule, edit model, :finish(pick, noise))
      28..=31 => take_step(edit schedule, edit model, :give_back(pick))
      32..=35 => {
        target: Sixteenths? = if pick < 64 { none } else { noise }
        take_step(edit schedule, edit model, :quality(1 + rng.below(9), target, 2 + rng.below(4)))
      }
      else => take_step(edit schedule, edit model, :run(noise))
    }
  }

  expect_completion(edit schedule, edit model)
}
