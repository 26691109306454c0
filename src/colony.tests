import crc { crc32 }

test "no two penguins share a name, a color or an excuse" (seed: u64, head_count: HeadCount) {
  penguins = Colony(seed, head_count).penguins
  expect Set.of(penguins.map(penguin => penguin.name)).size == head_count
  expect Set.of(penguins.map(penguin => penguin.route.color())).size == head_count
  expect Set.of(penguins.map(penguin => penguin.excuse.description)).size == head_count
}

test "one moonwalks, one bows and one looks at its feet" (seed: u64, head_count: HeadCount) {
  penguins = Colony(seed, head_count).penguins
  expect penguins.count(penguin => penguin.excuse is :moonwalk | :bow | :feet) == min(head_count, 3)
}

test "the seed decides the colony" (seed: u64) {
  expect Colony(seed, 5) == Colony(seed, 5)
  expect Colony(seed, 5).penguins != Colony(seed +% 1, 5).penguins
}

test "every stop has a name of its own" (seed: u64, head_count: HeadCount) {
  colony = Colony(seed, head_count)
  expect colony.station_names.size == colony.timetable.stops.size
  expect Set.of(colony.station_names).size == colony.timetable.stops.size
}

test "five penguins all have something different on their heads" (seed: u64) {
  expect Set.of(Colony(seed, 5).penguins.map(penguin => penguin.build.headwear)).size == 5
}

// Everything that a seed decides.
fn roll_call(colony: Colony) -> Text {
  var lines = colony.penguins.map(penguin => {
    Build { half_width, half_height, head_radius, beak_length, headwear } = penguin.build
    size = "{half_width} {half_height} {head_radius} {beak_length}"
    color = "{penguin.route.spelling()} {penguin.route.color().hex(6)}"
    "{penguin.name} {color} {penguin.excuse} {headwear} {size}"
  })

  for stop, lineup in colony.timetable.stops { lines.push("{lineup} {colony.station_names[stop]}") }
  lines.join("\n")
}

// People keep their seeds, so the answers in the next two tests must not be updated to match a
// change. Even reordering a list of names, or drawing one more random number, changes every colony.
test "seed 7 gives the three penguins that it always has" {
  expect roll_call(Colony(7, 3)) == """
    Sven violet 7d32d1 feet bobble_hat 6 7.5 5 2
    Hattie red e32630 bow cap 6 8 5.5 2
    Wilf blue 1660e0 moonwalk tuft 7.5 6.5 5 3
    [0, 2, 1] Shepherd's Push
    [0, 1, 2] Footing Broadway
    [0, 1, 2] Tomorrow Park
    [1, 0, 2] Slinkers Green
    [2, 0, 1] Bow Road
    [2, 0, 1] Backfriars
    [2, 1, 0] Waterloo (Avoided)
    [2, 1, 0] Moonwalk Crescent
    [1, 2, 0] Upper Qualm
    """
}

fn checksum_of_every_head_count(seed: u64) -> u32 {
  var checksum: u32 = 0
  for head_count in 2..=16 {
    checksum = crc32(checksum, roll_call(Colony(seed, head_count)))
  }

  checksum
}

test checksum_of_every_head_count {
  0               => 0xa063a880
  42              => 0x4a0f85d3
  0x1_0000_0000   => 0x3fb78dfe
  u64.max_value() => 0x9dd8430d
}

test "the diver is the first bird, or the one that's named, in capitals or not" {
  colony = Colony(7, 3)
  expect colony.diver == 0
  expect ["Sven", "hATTIE", "wilf", "Wil", "Wilf ", "", "Dot"].map(
    name => colony.with_diver(name)?.diver
  ) == [0, 1, 2, none, none, none, none]
}

test "a name that composes to another bird's takes it from that bird" {
  // U+212A, the Kelvin sign, is K in its composed form. Seed 42's second bird is Kip.
  colony = Colony(42, 16).recast([Role { name: "\u{212a}ip" }])
  expect colony.penguins[..2].map(penguin => penguin.name) == ["\u{212a}ip", "Clive"]
  expect colony.with_diver("kip")?.diver == 0
}

test "a diver's name that isn't UTF-8 is nobody's" {
  colony = Colony(7, 2).recast([Role { name: "Zo\u{fffd}" }, Role { name: "Zoë" }])
  expect colony.with_diver(['Z', 'o', 0xeb]) is none
}

test "open roles leave the plain colony as it is" (seed: u64, head_count: HeadCount, count: u8) {
  plain = Colony(seed, head_count)
  expect plain.recast(List.filled(Int(count) % (head_count + 1), Role {})) == plain
}

// Compare this with the plain colony above.
test "a role takes its name, color and excuse from whoever had them, and stations follow" {
  roles = [
    Role { name: "WILF", route: :named(:red), excuse: :tea },
    Role { excuse: :moonwalk, headwear: :tuft },
  ]
  expect roll_call(Colony(7, 3).recast(roles)) == """
    WILF red e32630 tea bobble_hat 6 7.5 5 2
    Hattie violet 7d32d1 moonwalk tuft 6 8 5.5 2
    Sven blue 1660e0 feet tuft 7.5 6.5 5 3
    [0, 2, 1] Shepherd's Push
    [0, 1, 2] Elevenses
    [0, 1, 2] Tomorrow Park
    [1, 0, 2] Slinkers Green
    [2, 0, 1] Moonwalk Crescent
    [2, 0, 1] Backfriars
    [2, 1, 0] Waterloo (Avoided)
    [2, 1, 0] Footing Broadway
    [1, 2, 0] Upper Qualm
    """
}

// Seed 7's three birds are plainly violet, red (e32630) and blue (1660e0).
fn colors_after(routes: [Route?]) -> Text {
  colony = Colony(7, 3).recast(routes.map(route => Role { route }))
  colony.penguins.map(penguin => penguin.route.spelling()).join(" ")
}

// A code that counts as a bird's plain color takes it away, as the word would.
test colors_after {
  [:code(0x00205b)]                        => "#00205b red blue"
  [:code(0), none, :code(0xffffff)]        => "#000000 red #ffffff"
  [:code(0xe32631)]                        => "#e32631 violet blue"
  [:code(0xe32630)]                        => "#e32630 violet blue"
  [none, :code(0xe32630)]                  => "violet #e32630 blue"
  [:code(0x7d32d1), none, :named(:red)]    => "#7d32d1 blue red"
  [:code(0x00205b), none, :code(0xe32630)] => "#00205b violet #e32630"
}

test "a code counts as only the nearest color, or the first of two that are as near" {
  expect colors_after([none, :code(0x494ad2)]) == "violet #494ad2 red"
  expect colors_after([none, :code(0x4a4ad2)]) == "red #4a4ad2 blue"
}

test "there's a spare for everyone, however many codes count as a color" (
  seed: u64,
  head_count: HeadCount,
  wishes: List<NamedColor?>,
) {
  given = wishes.first_items(head_count)

  // Each code is within 16 of its color, and no two are the same.
  roles = List.filled_by(given.size, bird => Role {
    route: given[bird].map(named => Route.code(named.color ^ u32(bird + 1))),
  })

  for penguin in Colony(seed, head_count).recast(roles).penguins {
    expect penguin.route is not :named(open) or not given.has(open)
  }
}
