test "no two penguins share a name, a color or an excuse" (seed: u64, head_count: HeadCount) {
  penguins = Colony(seed, head_count).penguins
  expect Set.of(penguins.map(penguin => penguin.name)).size == head_count
  expect Set.of(penguins.map(penguin => penguin.route.color)).size == head_count
  expect Set.of(penguins.map(penguin => penguin.excuse.description)).size == head_count
}

test "one moonwalks, one bows and one looks at its feet" (seed: u64, head_count: HeadCount) {
  penguins = Colony(seed, head_count).penguins
  expect penguins.count(penguin => penguin.excuse is :moonwalk | :bow | :feet) == min(head_count, 3)
}

test "the seed decides the colony" (seed: u64) {
  expect Colony(seed, 5) == Colony(seed, 5)
  expect Colony(seed, 5).penguins != Colony(seed +% 1, 5).penguins
}

test "every stop has a name of its own" (seed: u64, head_count: HeadCount) {
  colony = Colony(seed, head_count)
  expect colony.station_names.size == colony.timetable.stops.size
  expect Set.of(colony.station_names).size == colony.timetable.stops.size
}

test "five penguins all have something different on their heads" (seed: u64) {
  expect Set.of(Colony(seed, 5).penguins.map(penguin => penguin.build.headwear)).size == 5
}
