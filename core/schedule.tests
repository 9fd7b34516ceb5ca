import ./batching { Batching }

// Four tiles in a row, each of 10 by 10 pixels.
const strip = Options { width: 40, height: 10, tile_size: 10, focus_radius: 10 }

fn Schedule.next(edit self) -> Pass { @hand_out() else panic("no pass is waiting") }

// Hands out a batch of the length that they start at.
fn Schedule.next_batch(edit self) -> List<Pass> {
  @hand_out_batch(Batching(@options).length(@waiting_coarse(), @uncovered_tiles()))
}

// Runs some passes one after another, and returns their tiles.
fn Schedule.run(edit self, count: Size, noise_of: fn(Size) -> F64) -> List<Size> {
  var tiles = List<Size>()
  for _ in 0..count {
    pass = @next()
    _ = @finish(pass, noise_of(pass.tile))
    tiles.push(pass.tile)
  }

  tiles
}

test "a tile goes from a coarse pass to exactly the samples that were asked for" {
  var schedule = Schedule(Options { width: 1, height: 1, max_samples: 15, samples_per_pass: 4 })
  var passes = List<(Int, Int)>()
  while schedule.hand_out() is some(pass) {
    passes.push((pass.first_sample, pass.samples))
    expect schedule.finish(pass, 0)
  }

  expect passes == [(0, 0), (0, 1), (1, 1), (2, 2), (4, 4), (8, 4), (12, 3)]
}

test "coarse passes spread out from the focus, and no weight puts a refinement ahead of them" {
  var schedule = Schedule(Options { ..strip, focus_weight: 65_535 })
  schedule.set_focus(Point { x: 28, y: 5 })
  expect schedule.run(5, _ => 1) == [2, 3, 1, 0, 2]
}

test "a tile isn't handed out twice at once" {
  var schedule = Schedule(strip)
  expect List.filled_by(4, _ => schedule.next().tile).sorted() == [0, 1, 2, 3]
  expect schedule.hand_out() is none
}

test "a pass that's given back is the next to be handed out" {
  var schedule = Schedule(strip)
  _ = schedule.run(6, _ => 0)
  pass = schedule.next()
  schedule.give_back(pass)
  expect schedule.next() == pass
}

test "equal tiles take turns" {
  var schedule = Schedule(strip)
  expect schedule.run(12, _ => 100.0 / 65_536.0) == [0, 1, 2, 3, 0, 1, 2, 3, 0, 1, 2, 3]
}

test "a noisy tile gets most of the passes, but the others still get some" {
  var schedule = Schedule(strip)
  noisy_tile = each(0..4)
  tiles = schedule.run(34, tile => if tile == noisy_tile { 1.0 / 32.0 } else { 0 })[4..]
  expect tiles.count(tile => tile == noisy_tile) == 24
  expect Set.of(tiles).size == 4
}

test "the passes follow the focus as it moves, and even out once it's gone" {
  var schedule = Schedule(strip)
  _ = schedule.run(4, _ => 0)
  schedule.set_focus(Point { x: 0, y: 0 })
  expect schedule.run(3, _ => 0) == [0, 0, 0]
  schedule.set_focus(Point { x: 39, y: 0 })
  expect schedule.run(3, _ => 0) == [3, 3, 3]
  schedule.set_focus(none)
  expect schedule.run(4, _ => 0) == [1, 2, 0, 3]
}

const second_tile = Region { left: 10, top: 0, right: 20, bottom: 10 }
const everything = Region { left: 0, top: 0, right: 40, bottom: 10 }

test "a change restarts the tiles that it touches, and the others keep their counts" {
  var schedule = Schedule(strip)
  _ = schedule.run(16, _ => 0)
  expect schedule.change([second_tile, Region { left: 39, top: 9, right: 99, bottom: 99 }])
  expect schedule.tiles.map(state => state.samples) == [4, 0, 4, 0]
  expect schedule.next() == Pass { tile: 1, generation: 1, first_sample: 0, samples: 0 }
  expect schedule.next() == Pass { tile: 3, generation: 1, first_sample: 0, samples: 0 }
  expect schedule.next() == Pass { tile: 0, generation: 1, first_sample: 4, samples: 4 }
}

test "a change withdraws only the passes of the tiles that it touches" {
  var schedule = Schedule(strip)
  _ = schedule.run(4, _ => 0)
  passes = List.filled_by(4, _ => schedule.next())
  expect schedule.change([second_tile])
  expect passes.map(pass => schedule.finish(pass, 0)) == [true, false, true, true]
  expect schedule.tiles.map(state => state.samples) == [1, 0, 1, 1]
}

test "an outdated pass that comes back doesn't free its tile from the pass that replaced it" {
  var schedule = Schedule(Options { width: 1, height: 1 })
  outdated = schedule.next()
  expect schedule.change([everything])
  _ = schedule.next()
  schedule.give_back(outdated)
  expect not schedule.finish(outdated, 0)
  expect schedule.hand_out() is none
}

test "a drag that outruns the workers still reaches every tile" {
  var schedule = Schedule(strip), reached = Set<Size>()
  schedule.set_focus(Point { x: 0, y: 0 })
  for _ in 0..25 {
    expect schedule.change([everything])
    reached.extend(schedule.run(1, _ => 1))
  }

  expect reached.size == 4
}

test "batches keep the order of single passes, and shrink as the coarse passes run out" {
  var batched = Schedule(Options { width: 640, height: 640 })
  batched.set_focus(Point { x: 200, y: 300 })
  var single = copy batched, sizes = List<Size>()
  while batched.covered_tiles < 400 {
    batch = batched.next_batch()
    expect batch == List.filled_by(batch.size, _ => single.next())
    for pass in batch { expect batched.finish(pass, 0) and single.finish(pass, 0) }
    sizes.push(batch.size)
  }

  // A coarse pass has 16 samples, and a row of a refinement has up to 256.
  expect sizes.first() == 16 and sizes.last() == 1 and sizes.reversed().is_sorted()
  expect batched.next_batch() == [single.next()]
}

test "a batch of coarse passes isn't filled up with refinements" {
  var schedule = Schedule(Options { width: 640, height: 640 })
  _ = schedule.run(1, _ => 0)
  for _ in 0..397 { _ = schedule.next() }
  expect schedule.next_batch().map(pass => pass.is_coarse()) == [true, true]
}

test "a coarse pass beats a refinement that has waited as long as the clock can count" {
  var schedule = Schedule(Options { ..strip, noise_weight: 65_535 })
  _ = schedule.run(4, _ => 1)
  schedule.clock = Size.largest() - 2
  expect schedule.change([second_tile])
  expect schedule.next().is_coarse() and not schedule.next().is_coarse()
}
