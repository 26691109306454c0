// The main animation: what each bird is doing in each frame, and where.
import ./moves { Move, Phase, poses_per_move }
import ./stage { ice_level, slot_pitch, slot_x }
import ./puppet { baseline, sprite_size }
import ./timetable { HeadCount, Timetable, stops_per_turn }

// From one stop to the next, the birds first act on the spot, and then change places.
pub const frames_per_stop = 12
pub const frames_on_the_spot = poses_per_move

// A bird that changes places arrives with the first frame of the next stop.
const stride = slot_pitch / (frames_per_stop - frames_on_the_spot + 1)

// How many frames have passed since the last stop.
pub type Tick = Int where 0 <= it < frames_per_stop

// x is the middle of the bird, and y is the ice or the water that it's on.
pub data Actor { move: Move, phase: Phase, x: Int, y: Int }

// There's an actor for each bird, in the colony's order.
pub data Frame { actors: List<Actor>, waves: Phase }

// Four poses, once through in the time between two stops.
pub fn slow_phase(tick: Tick) -> Phase { tick * poses_per_move / frames_per_stop }

// A bird at rest on the ice. The birds are out of step, so that they don't blink together.
pub fn waiting(bird: Size, x: Int, tick: Tick) -> Actor {
  phases: [Phase; frames_per_stop] = [0, 0, 0, 0, 1, 1, 1, 3, 3, 0, 0, 2]
  Actor { move: :wait, phase: phases[(tick + 5 * bird) % frames_per_stop], x, y: ice_level }
}

// How far a bird that's changing places has gone.
pub fn distance_gone(tick: Tick) -> Int { max(tick - frames_on_the_spot + 1, 0) * stride }

fn actor(timetable: Timetable, stop: Int, tick: Tick, bird: Size) -> Actor {
  require 0 <= stop < timetable.stops.size, bird < timetable.head_count

  slot = timetable.stops[stop][bird]
  next_slot = timetable.stops[timetable.next_stop(stop)][bird]
  x = slot_x(timetable.head_count, slot) + (slot - next_slot) * distance_gone(tick)
  is_under_way = tick >= frames_on_the_spot
  (phase, y) = (tick % poses_per_move, ice_level)
  if next_slot > slot {
    Actor { move: if is_under_way { :getaway } else { :excuse }, phase, x, y }
  } else if next_slot < slot and is_under_way {
    Actor { move: :waddle, phase, x, y }
  } else if slot == 0 {
    has_just_arrived = stop % stops_per_turn == 0
    Actor { move: if has_just_arrived { :peek } else { :excuse }, phase: slow_phase(tick), x, y }
  } else {
    waiting(bird, x, tick)
  }
}

pub fn frame(timetable: Timetable, stop: Int, tick: Tick) -> Frame {
  require 0 <= stop < timetable.stops.size
  claim result.actors.size == timetable.head_count
  claim fits(result, timetable.head_count)

  // At a stop, every bird is exactly in its slot.
  claim if tick == 0 {
    every bird, slot in timetable.stops[stop] {
      result.actors[bird].x == slot_x(timetable.head_count, slot)
    }
  }

  actors = List.filled_by(timetable.head_count, bird => actor(timetable, stop, tick, bird))
  Frame { actors, waves: slow_phase(tick) }
}

pub fn main_loop(timetable: Timetable) -> List<Frame> {
  claim result.size == timetable.stops.size * frames_per_stop

  // Each stop's first frame has every bird in its slot, and no frame has one off the ice.
  claim every stop, lineup in timetable.stops {
    every bird, slot in lineup {
      stands_at(result[stop * frames_per_stop], bird, slot_x(timetable.head_count, slot))
    }
  }

  claim every each in result {
    each.actors.size == timetable.head_count
      and every actor in each.actors { is_on_the_ice(actor, timetable.head_count) }
  }

  // No two birds are ever at the same spot, even as they pass each other.
  claim every at in 0..result.size { has_everyone_apart(result[at]) } by {
    birds_pass_cleanly(timetable, at / frames_per_stop, at % frames_per_stop)
  }

  // Nobody jumps from one frame to the next, or from the last frame to the first.
  claim every at in 1..result.size { is_smooth(result[at - 1], result[at]) } by {
    frame_plays_on(timetable, (at - 1) / frames_per_stop, (at - 1) % frames_per_stop)
  }

  claim is_smooth(result[result.size - 1], result[0])

  // Nor do the sea or the poses. The first frame takes up the beat where the last one left off.
  claim every at in 1..result.size { plays_on(result[at - 1], result[at], at) } by {
    frame_plays_on(timetable, (at - 1) / frames_per_stop, (at - 1) % frames_per_stop)
  }

  claim plays_on(result[result.size - 1], result[0], result.size)

  List.filled_by(
    timetable.stops.size * frames_per_stop,
    at => frame(timetable, at / frames_per_stop, at % frames_per_stop),
  )
}

// The whole of every bird's sprite is in the picture.
pub spec fn fits(frame: Frame, head_count: HeadCount) -> Bool {
  every actor in frame.actors {
    0 <= actor.x - sprite_size / 2 <= stage.frame_width(head_count) - sprite_size
      and 0 <= actor.y - baseline <= stage.frame_height - sprite_size
  }
}

pub spec fn is_on_the_ice(actor: Actor, head_count: HeadCount) -> Bool {
  0 < actor.x < stage.brink_x(head_count) and actor.y == ice_level
}

spec fn has_everyone_apart(frame: Frame) -> Bool {
  every b in 0..frame.actors.size {
    every a in 0..b { frame.actors[a].x != frame.actors[b].x }
  }
}

spec fn is_smooth(before: Frame, after: Frame) -> Bool {
  before.actors.size == after.actors.size and every bird in 0..before.actors.size {
    -3 <= after.actors[bird].x - before.actors[bird].x <= 3
      and after.actors[bird].y == before.actors[bird].y
  }
}

// Whether `after` carries on from `before`, when `played` frames have been shown. The slow things
// move on a beat of three frames.
spec fn plays_on(before: Frame, after: Frame, played: Int) -> Bool {
  is_beat = played % 3 == 0
  after.waves == (before.waves + Int(is_beat)) % poses_per_move
    and before.actors.size == after.actors.size
    and every bird in 0..before.actors.size {
      acts_on(before.actors[bird], after.actors[bird], is_beat)
    }
}

// A move is played from its first pose to its last, and none is skipped or held past a beat. Only
// waiting can be begun or broken off at any pose, and `waiting_keeps_time` covers that.
spec fn acts_on(before: Actor, after: Actor, is_beat: Bool) -> Bool {
  if before.move != after.move {
    return (before.move == :wait or before.phase == poses_per_move - 1)
      and (after.move == :wait or after.phase == 0)
  }

  may_hold = after.move is :peek | :excuse and not is_beat
  after.move == :wait
    or after.phase == (before.phase + 1) % poses_per_move
    or (may_hold and after.phase == before.phase)
}

// A waiting bird goes round the same poses between any two stops, so it can't show where the seam
// is.
pub proof fn waiting_keeps_time(timetable: Timetable, bird: Int, a: Int, b: Int) {
  spec frames = main_loop(timetable)

  require 0 <= bird < timetable.head_count, 0 <= a < frames.size, 0 <= b < frames.size
  require a % frames_per_stop == b % frames_per_stop

  spec (one, other) = (frames[a].actors[bird], frames[b].actors[bird])
  claim if one.move == :wait and other.move == :wait { one.phase == other.phase }
}

// One step of the film, from any frame to the one after it.
proof fn frame_plays_on(timetable: Timetable, stop: Int, tick: Tick) {
  require 0 <= stop < timetable.stops.size

  spec played = stop * frames_per_stop + tick + 1
  spec next_stop = if tick == frames_per_stop - 1 { timetable.next_stop(stop) } else { stop }
  spec before = frame(timetable, stop, tick)
  spec after = frame(timetable, next_stop, (tick + 1) % frames_per_stop)
  claim is_smooth(before, after)
  claim plays_on(before, after, played)
}

// Two birds that swap start an odd distance apart, and close it by an even one in each frame.
proof fn birds_pass_cleanly(timetable: Timetable, stop: Int, tick: Tick) {
  require 0 <= stop < timetable.stops.size
  claim has_everyone_apart(frame(timetable, stop, tick))

  // Without this, the search is long.
  spec (slots, next_slots) = (timetable.stops[stop], timetable.stops[timetable.next_stop(stop)])
  prove every bird, actor in frame(timetable, stop, tick).actors {
    actor.x
      == slot_x(timetable.head_count, slots[bird])
        + if next_slots[bird] == slots[bird] {
          0
        } else if next_slots[bird] < slots[bird] {
          distance_gone(tick)
        } else {
          -distance_gone(tick)
        }
  }
}

// The map shows only the stops, and misses no swap by that. A bird that's ahead of another at one
// stop and at the next is ahead of it in every frame between them.
pub proof fn nobody_slips_past_between_stops(timetable: Timetable, at: Int, a: Int, b: Int) {
  spec frames = main_loop(timetable)

  require 0 <= at < frames.size, 0 <= a < timetable.head_count, 0 <= b < timetable.head_count

  spec last = at / frames_per_stop * frames_per_stop
  spec next = if last + frames_per_stop == frames.size { 0 } else { last + frames_per_stop }
  claim if is_ahead(frames[last], a, b) and is_ahead(frames[next], a, b) {
    is_ahead(frames[at], a, b)
  }

  spec (stop, tick) = (at / frames_per_stop, at % frames_per_stop)

  // Each frame that's compared is found by its stop and its tick.
  prove frames[last] == frame(timetable, stop, 0)
  prove frames[at] == frame(timetable, stop, tick)

  // This goes for the last stop too, whose next is the first.
  prove frames[next] == frame(timetable, timetable.next_stop(stop), 0)
  order_holds_until_next_stop(timetable, stop, tick, a, b)
}

proof fn order_holds_until_next_stop(timetable: Timetable, stop: Int, tick: Tick, a: Int, b: Int) {
  require 0 <= stop < timetable.stops.size
  require 0 <= a < timetable.head_count, 0 <= b < timetable.head_count

  spec (last, next) = (frame(timetable, stop, 0), frame(timetable, timetable.next_stop(stop), 0))
  claim if is_ahead(last, a, b) and is_ahead(next, a, b) {
    is_ahead(frame(timetable, stop, tick), a, b)
  }
}

spec fn is_ahead(frame: Frame, a: Int, b: Int) -> Bool {
  0 <= a < frame.actors.size
    and 0 <= b < frame.actors.size
    and frame.actors[b].x < frame.actors[a].x
}

// A bird that's at the edge takes one look at the water, and then makes its excuse until it leaves.
pub proof fn nobody_just_waits_at_the_edge(timetable: Timetable, bird: Int, since_arrival: Int) {
  require 0 <= bird < timetable.head_count, 0 <= since_arrival < 36

  spec move = main_loop(timetable)[36 * bird + since_arrival].actors[bird].move
  claim move
    == if since_arrival < 12 { :peek } else if since_arrival < 28 { :excuse } else { :getaway }

  spec (stop, tick) = (3 * bird + since_arrival / 12, since_arrival % 12)
  prove main_loop(timetable)[36 * bird + since_arrival] == frame(timetable, stop, tick)
  prove timetable.stops[stop][bird] == 0
  prove (timetable.stops[timetable.next_stop(stop)][bird] == 0) == (since_arrival < 24)
}

pub proof fn everyone_is_at_the_edge_for_as_many_frames(timetable: Timetable, bird: Int) {
  require 0 <= bird < timetable.head_count

  spec frames = main_loop(timetable)

  // It stands in the slot at the edge for two stops, and then acts its excuse once more.
  claim frames.count(frame => stands_at(frame, bird, slot_x(timetable.head_count, 0))) == 28

  // Wherever the slots are, it's the one nearest to the sea for an equal share of the loop.
  claim frames.count(frame => is_nearest_the_sea(frame, bird)) * timetable.head_count == frames.size

  // A turn is 36 frames. The first bird's spell nearest to the sea begins just before the seam.
  spec (start, edge) = (36 * bird, slot_x(timetable.head_count, 0))
  prove every at in 0..frames.size {
    stands_at(frames[at], bird, edge) == (start <= at < start + 28)
  } by {
    turn_at_the_edge(timetable, bird, at / frames_per_stop, at % frames_per_stop)
  }

  prove every at in 0..frames.size {
    is_nearest_the_sea(frames[at], bird)
      == (start - 4 <= at < start + 32 or at >= start - 4 + frames.size)
  } by {
    turn_at_the_edge(timetable, bird, at / frames_per_stop, at % frames_per_stop)
  }

  count_of_runs(frames, frame => stands_at(frame, bird, edge), start, start + 28, frames.size)
  count_of_runs(
    frames,
    frame => is_nearest_the_sea(frame, bird),
    max(start - 4, 0),
    start + 32,
    min(start - 4 + frames.size, frames.size),
  )
}

spec fn stands_at(frame: Frame, bird: Int, x: Int) -> Bool {
  0 <= bird < frame.actors.size and frame.actors[bird].x == x
}

spec fn is_nearest_the_sea(frame: Frame, bird: Int) -> Bool {
  0 <= bird < frame.actors.size and every other in 0..frame.actors.size {
    other == bird or frame.actors[other].x < frame.actors[bird].x
  }
}

// A bird gets ahead of the last leader four frames before it arrives, and the next bird likewise.
proof fn turn_at_the_edge(timetable: Timetable, bird: Int, stop: Int, tick: Tick) {
  require 0 <= bird < timetable.head_count, 0 <= stop < timetable.stops.size

  spec now = frame(timetable, stop, tick)
  spec leader = (if tick < 8 { stop } else { timetable.next_stop(stop) }) / stops_per_turn
  claim stands_at(now, bird, slot_x(timetable.head_count, 0))
    == (stop / stops_per_turn == bird and (stop % stops_per_turn < 2 or tick < 4))
  claim is_nearest_the_sea(now, bird) == (bird == leader)

  prove is_nearest_the_sea(now, leader)
}

// Counts the frames that pass a test, if they're those in `from..to` and those from `again` on.
proof fn count_of_runs(frames: [Frame], passes: fn(Frame) -> Bool, from: Int, to: Int, again: Int) {
  require 0 <= from <= to <= again
  require every at in 0..frames.size { passes(frames[at]) == (from <= at < to or at >= again) }
  claim frames.count(passes)
    == min(frames.size, to) - min(frames.size, from) + max(frames.size - again, 0)

  if frames.size > 0 {
    count_of_runs(frames[..frames.size - 1], passes, from, to, again)
  }
}
