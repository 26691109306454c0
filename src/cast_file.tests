import unicode
import ./colony { Colony }

test "spaces, blank lines, Windows line ends and a byte-order mark are ignored" {
  text = "\u{feff}\r\n  Ann  Lee ,RED,\tWarmUp , Bobble \r\n \t \n\nBen,, tea\r\n,\n,,,cap"
  expect parse(text, 4) == [
    Role { name: "Ann  Lee", route: :named(:red), excuse: :warm_up, headwear: :bobble_hat },
    Role { name: "Ben", excuse: :tea },
    Role {},
    Role { headwear: :cap },
  ]
}

test "a file with no birds leaves them all open" {
  expect parse(each("", "\u{feff}", "\n\r\n  "), 2) == []
}

test "a name is kept as it's written, up to 20 code points" {
  name =
    each("Éléonore de Châtenay", "🐧".repeat(20), "\u{a0}x\u{a0}", "a\u{2028}\u{200d}", "#\"<&")
  expect parse(name, 2) == [Role { name }]
}

test "only A to Z match a to z, and headwear may repeat" {
  expect parse("Zoë,,,cap\nZOË,,,cap", 2).size == 2
}

test "names are composed before A to Z are matched, and other look-alikes are different names" {
  (one, other) = each(("E\u{301}", "e\u{301}"), ("Ann", "\u{410}nn"), ("Fifi", "Fi\u{fb01}"))
  expect parse("{one}\n{other}", 2) == [Role { name: one }, Role { name: other }]
}

test "a color may be a code, in capitals or small letters, among color words" {
  expect parse("Ann, #00205B, tea\n,red\n,\t#FfB81c \n,#000000\n,#ffffff", 5) == [
    Role { name: "Ann", route: :code(0x00205b), excuse: :tea },
    Role { route: :named(:red) },
    Role { route: :code(0xffb81c) },
    Role { route: :code(0) },
    Role { route: :code(0xffffff) },
  ]
}

test "a name that looks like a code is only a name" {
  expect parse("#FF0000\n#1, #ff0000", 2)
    == [Role { name: "#FF0000" }, Role { name: "#1", route: :code(0xff0000) }]
}

fn mistake(text: Str) -> (Int, Problem)? {
  _ = parse(text, 3) catch e { return (e.line_number, e.problem) }
  none
}

test mistake {
  "a,red,tea,cap,"                     => (1, :too_many_fields)
  "\n,,,,"                             => (2, :too_many_fields)
  "Bartholomew Fitzroy X"              => (1, :long_name)
  "e\u{301}".repeat(11)                => (1, :long_name)
  "a\tb"                               => (1, :control_character)
  "a\rb"                               => (1, :control_character)
  "a\u{0}"                             => (1, :control_character)
  "\u{c}a"                             => (1, :control_character)
  "a\u{7f}"                            => (1, :control_character)
  "a\u{9f}"                            => (1, :control_character)
  ",Mauve"                             => (1, :unknown(:color, "Mauve"))
  ",pin\u{212a}"                       => (1, :unknown(:color, "pin\u{212a}"))
  ",tea"                               => (1, :unknown(:color, "tea"))
  ",,warm_up"                          => (1, :unknown(:excuse, "warm_up"))
  ",,,bobble_hat"                      => (1, :unknown(:headwear, "bobble_hat"))
  "e\u{323}\u{302}\ne\u{302}\u{323}"   => (2, :repeated(:name))
  "\u{d55c}\n\u{1112}\u{1161}\u{11ab}" => (2, :repeated(:name))
  "Zoë\nBen\n zOë"                     => (3, :repeated(:name))
  "Ann, teal\n\nBen, Teal\nCy, mauve"  => (3, :repeated(:color))
  ",#00205b\n,#00205B"                 => (2, :repeated(:color))
  ",red\n,#E32630"                     => (2, :repeated(:color))
  ",#00807f\n\n,teal"                  => (3, :repeated(:color))
  ",red\n,#e32631"                     => none
  ",,#00205b"                          => (1, :unknown(:excuse, "#00205b"))
  ",,,#00205b"                         => (1, :unknown(:headwear, "#00205b"))
  ",,nap\r\n\r\n,,NAP"                 => (3, :repeated(:excuse))
  "a\nb\nc\n\n,\nb"                    => (5, :too_many_birds(3))
  "a\nb\nc\n\n"                        => none
}

// Of Unicode's direction controls, only the three marks have no effect that lasts until it's ended.
// Hebrew and Arabic names may need those.
test "of all characters, a name refuses just the controls and those that redirect what follows" {
  set_time_limit(120s)
  ends = unicode.property_ranges("Bidi_Control") else panic("it's one of Unicode's properties")
  var misjudged = List<Text>()
  for code in 0..=0x10ffff {
    character = Char.of(u32(code)) else continue
    redirects = ends.chunks(2).any(run => run[0] <= code <= run[1])
      and character is not '\u{61c}' | '\u{200e}' | '\u{200f}'
    is_control = code < 0x20 or 0x7f <= code <= 0x9f
    name = parse_name("a{character}b") catch _ { none }
    if (name is none) != (redirects or is_control) { misjudged.push(code.hex(4)) }
  }

  expect misjudged.join(" ") == ""
}

test "whatever is nearly a code is an unknown color" {
  word = each(
    "#",
    "#fc0",
    "#0205b",
    "#000205b",
    "#00205b80",
    "00205b",
    "000205b",
    "0x00205b",
    "##0205b",
    "##00205b",
    "#+0205b",
    "#-00000",
    "+#00205b",
    "#0x205b",
    "#00_05b",
    "# 0205b",
    "# 00205b",
    "#00205g",
    "#0205é",
    "#００",
    "＃00205b",
    "#00205b\u{a0}",
    "#violet",
  )

  expect mistake("\nAnn, {word}") == (2, :unknown(:color, word))
}

// Names that a file could lose part of, or that a plain colony may have too.
const awkward_names: List<Text> = [
  "\u{feff}Ann",
  "\u{feff}",
  "\u{a0}",
  "a  b",
  "red",
  "dot",
  "SVEN",
  "Pip",
  "\u{212a}ip",
  "Zo\u{eb}",
  "zoe\u{308}",
  "\u{2028}",
  "\u{fffe}",
]

data Line { name: u8?, route: Route?, excuse: Excuse?, headwear: Headwear? }

fn Line.role(self) -> Role {
  name = @name.map(nth => awkward_names[Int(nth) % awkward_names.size])
  Role { name, route: @route, excuse: @excuse, headwear: @headwear }
}

fn Line.text(self) -> Text {
  words = "{@route?.spelling() else ""},{@excuse?.word else ""},{@headwear?.word else ""}"
  " {@role().name else ""},{words}\n"
}

test "a file is obeyed, and the printed cast gives the same colony" (
  seed: u64,
  head_count: HeadCount,
  lines: List<Line>,
) {
  var text = "", roles = List<Role>()
  for line in lines.first_items(head_count) {
    if roles.any(role => shared_field(role, line.role()) is not none) { continue }
    text.add(line.text())
    roles.push(line.role())
  }

  expect parse(text, head_count) == roles
  plain = Colony(seed, head_count)
  colony = plain.recast(roles)
  expect plain.recast(parse(write(colony.penguins), head_count)) == colony
}

test "a code for a named color takes it from the same birds as the word does" (
  seed: u64,
  head_count: HeadCount,
  named: NamedColor,
) {
  plain = Colony(seed, head_count)
  by_word = plain.recast(parse(",\n,{named.name}", head_count))
  by_code = plain.recast(parse(",\n,#{named.color.hex(6)}", head_count))
  expect by_code.penguins.map(penguin => penguin.route.color())
    == by_word.penguins.map(penguin => penguin.route.color())
  expect plain.recast(parse(write(by_code.penguins), head_count)) == by_code
}

test "a first name that begins like a byte-order mark is read back whole" {
  colony = Colony(7, 2).recast(parse("\n\u{feff}Ann", 2))
  expect parse(write(colony.penguins), 2)[0].name == "\u{feff}Ann"
}

test "any text is a cast, or has a line at fault" (text: Text, head_count: HeadCount) {
  roles = parse(text, head_count) catch e {
    expect 1 <= e.line_number <= text.lines().size
    return
  }

  colony = Colony(1, head_count).recast(roles)
  expect Colony(1, head_count).recast(parse(write(colony.penguins), head_count)) == colony
}
