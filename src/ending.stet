// The other ending: everyone steps back at once, except the bird who's busy with its excuse.
import ./film { Actor, Frame, Tick, frames_on_the_spot, frames_per_stop, slow_phase }
import ./moves { Move, Phase, poses_per_move }
import ./stage { ice_level, sea_level, sea_slot, slot_x }
import ./timetable { HeadCount, Timetable, stops_per_turn }

// The ending takes over from the loop at this stop, in the middle of the diver's turn at the edge.
pub fn fork_stop(diver: Size) -> Int { stops_per_turn * diver + 1 }

// The ending's stops. The first is the same frame as the loop's `fork_stop`.
pub table Stop | station: Str {
  fork         | "On the Count of Three"
  left_behind  | "Volunteer's Point"
  in_the_air   | "Mind the Gap"
  in_the_sea   | "The Sea"
}

// How the diver gets from the edge to the sea, a frame at a time.
data Cue { move: Move, phase: Phase, out: Int = 0, y: Int = ice_level }

const take_off: [Cue; frames_per_stop] = [
  Cue { move: :startle, phase: 0 },
  Cue { move: :startle, phase: 0 },
  Cue { move: :startle, phase: 0 },
  Cue { move: :startle, phase: 1 },
  Cue { move: :startle, phase: 1 },
  Cue { move: :startle, phase: 2, out: 1 },
  Cue { move: :startle, phase: 3, out: 2 },
  Cue { move: :startle, phase: 2, out: 3 },
  Cue { move: :startle, phase: 3, out: 4 },
  Cue { move: :dive, phase: 0, out: 6 },
  Cue { move: :dive, phase: 1, out: 14 },
  Cue { move: :dive, phase: 1, out: 21 },
]

const splashdown: [Cue; frames_per_stop] = [
  Cue { move: :dive, phase: 2, out: 27 },
  Cue { move: :dive, phase: 2, out: 32, y: sea_level },
  Cue { move: :dive, phase: 3, out: 38, y: sea_level },
  Cue { move: :dive, phase: 3, out: 39, y: sea_level + 1 },
  Cue { move: :dive, phase: 3, out: 40, y: sea_level },
  Cue { move: :dive, phase: 3, out: 41, y: sea_level + 1 },
  Cue { move: :swim, phase: 2, out: 42, y: sea_level },
  Cue { move: :swim, phase: 3, out: 44, y: sea_level },
  Cue { move: :swim, phase: 0, out: 46, y: sea_level },
  Cue { move: :swim, phase: 1, out: 48, y: sea_level },
  Cue { move: :swim, phase: 2, out: 50, y: sea_level },
  Cue { move: :swim, phase: 3, out: 52, y: sea_level },
]

fn Cue.actor(self, edge_x: Int) -> Actor {
  Actor { move: @move, phase: @phase, x: edge_x + @out, y: @y }
}

fn diving(timetable: Timetable, stop: Stop, tick: Tick) -> Actor {
  edge_x = slot_x(timetable.head_count, 0)
  sea_x = slot_x(timetable.head_count, sea_slot)
  match stop {
    :fork => Actor { move: :excuse, phase: slow_phase(tick), x: edge_x, y: ice_level }
    :left_behind => take_off[tick].actor(edge_x)
    :in_the_air => splashdown[tick].actor(edge_x)
    :in_the_sea => Actor { move: :swim, phase: tick % poses_per_move, x: sea_x, y: sea_level }
  }
}

fn staying_dry(timetable: Timetable, diver: Size, stop: Stop, tick: Tick, bird: Size) -> Actor {
  slot = timetable.stops[fork_stop(diver)][bird]
  safe_x = slot_x(timetable.head_count, slot + 1)
  match stop {
    :fork => {
      x = slot_x(timetable.head_count, slot) - film.distance_gone(tick)
      Actor { move: :getaway, phase: tick % poses_per_move, x, y: ice_level }
    }
    :left_behind | :in_the_air => film.waiting(bird, safe_x, tick)
    :in_the_sea => Actor { move: :peek, phase: slow_phase(tick), x: safe_x, y: ice_level }
  }
}

pub fn frame(timetable: Timetable, diver: Size, stop: Stop, tick: Tick) -> Frame {
  require diver < timetable.head_count
  claim result.actors.size == timetable.head_count
  claim film.fits(result, timetable.head_count)

  if stop == :fork and tick < frames_on_the_spot {
    return film.frame(timetable, fork_stop(diver), tick)
  }

  actors = List.filled_by(timetable.head_count, bird => {
    if bird == diver {
      diving(timetable, stop, tick)
    } else {
      staying_dry(timetable, diver, stop, tick, bird)
    }
  })

  Frame { actors, waves: slow_phase(tick) }
}

pub fn frames(timetable: Timetable, diver: Size) -> List<Frame> {
  require diver < timetable.head_count
  claim result.size == 4 * frames_per_stop
  claim every each in result { each.actors.size == timetable.head_count }

  // Until the others move, it's the loop, from the second of the diver's three stops at the edge.
  spec played = film.main_loop(timetable)
  spec start = (3 * diver + 1) * frames_per_stop
  spec fork = played[start..]
  claim every at in 0..frames_on_the_spot { result[at] == fork[at] }

  // Then all but the diver go back by one slot, in step, and stay there on the ice.
  claim every at, each in result {
    every bird, actor in each.actors {
      if bird != diver {
        actor.x == fork[0].actors[bird].x - (3 * (at - 3)).clamp(0, stage.slot_pitch)
          and film.is_on_the_ice(actor, timetable.head_count)
      }
    }
  } by {
    others_in_step(timetable, diver, Stop.all[at / frames_per_stop], at % frames_per_stop)
  }

  // They're seen to back away, and none of them acts the diver's part.
  claim every at, each in result {
    every bird, actor in each.actors {
      if bird != diver and at >= 4 { acts_a_bystander(actor, is_under_way: at < 12) }
    }
  }

  // The diver is left at the edge. It only goes out to sea, never by a leap, and ends up swimming.
  claim every at in 0..=frames_per_stop {
    result[at].actors[diver].x == slot_x(timetable.head_count, 0)
      and result[at].actors[diver].y == ice_level
  }

  claim every at in 1..result.size {
    0 <= result[at].actors[diver].x - result[at - 1].actors[diver].x <= 8
  }

  claim every at, each in result {
    has_the_right_footing(each.actors[diver], timetable.head_count)
  } by {
    diver_keeps_its_footing(timetable, diver, Stop.all[at / frames_per_stop], at % frames_per_stop)
  }

  claim every at in 3 * frames_per_stop..result.size {
    is_swimming(result[at].actors[diver], timetable.head_count)
  }

  // The sea keeps the loop's beat, even where the last bird's ending runs on past the seam.
  claim every at, each in result {
    each.waves == played[if at < fork.size { start + at } else { at - fork.size }].waves
  } by {
    prove each.waves == slow_phase(at % frames_per_stop)
    prove played[if at < fork.size { start + at } else { at - fork.size }].waves
      == slow_phase(at % frames_per_stop)
  }

  List.filled_by(
    Stop.all.size * frames_per_stop,
    at => frame(timetable, diver, Stop.all[at / frames_per_stop], at % frames_per_stop),
  )
}

spec fn acts_a_bystander(actor: Actor, is_under_way: Bool) -> Bool {
  if is_under_way { actor.move == :getaway } else { actor.move is :wait | :peek }
}

// It doesn't sink through the ice or stand on the air, and only swims in the water.
spec fn has_the_right_footing(actor: Actor, head_count: HeadCount) -> Bool {
  if film.is_on_the_ice(actor, head_count) { return actor.move != :swim }
  actor.x > stage.brink_x(head_count) and (actor.move == :dive or is_swimming(actor, head_count))
}

spec fn is_swimming(actor: Actor, head_count: HeadCount) -> Bool {
  actor.move == :swim and actor.x > stage.brink_x(head_count) and actor.y == sea_level
}

// The rules of the ending are the claims above. These two lemmas add none: each is a step toward a
// claim on `frames`, and proves it for one frame, where the search is short.
proof fn others_in_step(timetable: Timetable, diver: Size, stop: Stop, tick: Tick) {
  require diver < timetable.head_count

  spec gone = if stop == :fork { max(3 * (tick - 3), 0) } else { stage.slot_pitch }
  spec start = film.frame(timetable, fork_stop(diver), 0).actors
  claim every bird, actor in frame(timetable, diver, stop, tick).actors {
    if bird != diver {
      actor.x == start[bird].x - gone and film.is_on_the_ice(actor, timetable.head_count)
    }
  }
}

proof fn diver_keeps_its_footing(timetable: Timetable, diver: Size, stop: Stop, tick: Tick) {
  require diver < timetable.head_count
  claim has_the_right_footing(
    frame(timetable, diver, stop, tick).actors[diver],
    timetable.head_count,
  )
}
