import ./colony { Colony }
import ./timetable { HeadCount }

test "the ending begins with a frame of the loop" (seed: u64, head_count: HeadCount) {
  timetable = Colony(seed, head_count).timetable
  played = film.main_loop(timetable)
  for diver in 0..head_count {
    expect frames(timetable, diver)[0] == played[36 * diver + 12]
  }
}

test "the diver only ever moves out to sea, and never by a leap" {
  diver = each(0..3)
  path = frames(Colony(1, 3).timetable, diver).map(each => each.actors[diver])
  for at in 1..path.size { expect 0 <= path[at].x - path[at - 1].x <= 8 }
  expect path.map(actor => actor.move).chunks_by(move => move).map(run => run[0])
    == [:excuse, :startle, :dive, :swim]
}
