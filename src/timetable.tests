test "three birds take their turns in order" {
  expect Timetable.regular(3).stops == [
    [0, 2, 1],
    [0, 1, 2],
    [0, 1, 2],
    [1, 0, 2],
    [2, 0, 1],
    [2, 0, 1],
    [2, 1, 0],
    [1, 2, 0],
    [1, 2, 0],
  ]
}

fn shuffled(head_count: HeadCount, seed: Int) -> Timetable {
  var rng = random.new(seed)
  Timetable.shuffled(head_count, edit rng)
}

test "every bird slips behind every other exactly once" (head_count: HeadCount, seed: Int) {
  stops = shuffled(head_count, seed).stops
  for a in 0..head_count {
    for b in 0..head_count {
      var slips = 0
      for stop, before in stops {
        after = stops[(stop + 1) % stops.size]
        if before[a] < before[b] and after[a] > after[b] { slips += 1 }
      }

      expect slips == if a == b { 0 } else { 1 }
    }
  }
}

test "different seeds give different timetables" {
  timetables = List.filled_by(20, seed => shuffled(6, seed).stops)
  expect Set.of(timetables).size == 20
}
