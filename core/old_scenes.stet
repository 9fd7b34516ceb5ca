// Holds the scenes that changes have replaced, until there's time to free them. A large one takes
// far longer than the response to a change.
import tasks

const longest_burst = 8

// This leaves room for a burst of changes, while those of the last burst are still held.
const most_held = 2 * longest_burst

pub data OldScene<Scene: Owned> { generation: Size, scene: Frozen<Scene> }

pub type OldScenes<Scene: Owned> {
  pub readonly held: List<OldScene<Scene>> = [],

  // One worker frees them at a time, so that the others can answer a change.
  pub readonly freer: tasks.UnitId? = none,
}
  claim @held.size <= 16

pub fn OldScenes.new() -> OldScenes<Scene> { OldScenes {} }

pub fn OldScenes.is_full(self) -> Bool { @held.size == most_held }

pub fn OldScenes.has_room_for_burst(self) -> Bool { @held.size + longest_burst <= most_held }

pub fn OldScenes.has(self, generation: Size) -> Bool {
  @held.any(kept => kept.generation == generation)
}

// Holds a generation's scene, unless it's held already. If that's one too many, it returns the
// oldest.
pub fn OldScenes.hold(edit self, generation: Size, take scene: Frozen<Scene>) -> Frozen<Scene>? {
  claim if (old @held).size < 16 {
    result is none and @has(generation) and keeps_all(self, old self)
  }

  if @has(generation) { return none }

  @held.push(OldScene { generation, scene })
  if @held.size <= most_held { return none }

  oldest = @held.find_min_by(kept => kept.generation) else panic("there's one too many")
  @held.remove(oldest).scene
}

// Whether every scene that was held still is, along with at most one more.
pub spec fn keeps_all<Scene: Owned>(now: OldScenes<Scene>, before: OldScenes<Scene>) -> Bool {
  before.held.size <= now.held.size <= before.held.size + 1
    and every at, kept in before.held { identical(now.held[at], kept) }
}

pub fn OldScenes.needs_freer(self) -> Bool {
  not @held.is_empty() and (@freer.map(unit => unit.has_ended()) else true)
}

// Makes the calling worker the one that frees, until `end_freeing`.
pub fn OldScenes.begin_freeing(edit self) { @freer = tasks.current_unit() }

pub fn OldScenes.end_freeing(edit self) { @freer = none }

pub fn OldScenes.take_one(edit self) -> Frozen<Scene>? { @held.pop()?.scene }
