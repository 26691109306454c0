import ./colony { Colony }
import ./timetable { HeadCount }

test "every bird is at the edge for as many frames" (seed: u64, head_count: HeadCount) {
  frames = main_loop(Colony(seed, head_count).timetable)
  for bird in 0..head_count {
    is_nearest = frames.count(each => each.actors.find_max_by(actor => actor.x) == bird)
    expect is_nearest == frames.size / head_count
    expect frames.count(each => each.actors[bird].x == slot_x(head_count, 0)) == 28
  }
}

test "birds back away by their getaway, and waddle forward" (seed: u64, head_count: HeadCount) {
  frames = main_loop(Colony(seed, head_count).timetable)
  for at, now in frames {
    before = frames[(at - 1).floor_mod(frames.size)]
    for bird, actor in now.actors {
      if at % frames_per_stop == 0 { continue }
      expect (actor.move == :getaway) == (actor.x < before.actors[bird].x)
      expect (actor.move == :waddle) == (actor.x > before.actors[bird].x)
    }
  }
}

test "a waiting bird goes through all of its poses between two stops" {
  bird = each(0..16)
  expect Set.of(List.filled_by(frames_per_stop, tick => waiting(bird, 0, tick).phase)).size == 4
}
