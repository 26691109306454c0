// A cast as text, with a line for each bird in turn order: name, color, excuse, headwear.
import unicode
import ./bodies { Headwear }
import ./colony { Penguin }
import ./colors { ColorCode, NamedColor, Route }
import ./excuses { Excuse }
import ./naming { name_key }
import ./roles { Role, are_compatible, clash }
import ./timetable { HeadCount }

const max_name_length = 20  // in code points
const spaces = ascii_set(" \t")
const byte_order_mark = "\u{feff}"

// Lines are counted from 1, with the blank ones.
pub data Mistake { line_number: Int, problem: Problem }

pub type Problem =
  | too_many_birds(head_count: Int)
  | too_many_fields
  | long_name
  | control_character
  | direction_control
  | unknown(field: Field, word: Text)
  | repeated(field: Field)

pub type Field = name | color | excuse | headwear

pub table Problem.message(self) -> Text {
  :too_many_birds(head_count) => "the colony has only {head_count} birds"
  :too_many_fields            => "a bird has at most four fields: name, color, excuse, headwear"
  :long_name                  => "a name has at most {max_name_length} characters"
  :control_character          => "a name can't have a control character"
  :direction_control          => "a name can't have a text-direction control (U+202A to U+202E, or U+2066 to U+2069)"
  :unknown(field, word)       => "unknown {field} \"{word}\" (see --help)"
  :repeated(field)            => "an earlier bird has that {field}"
}

// Fails with the first Mistake in the file.
pub fn parse(text: Str, head_count: HeadCount) -> List<Role> {
  claim if succeeds { result.size <= head_count and are_compatible(result) }

  var roles = List<Role>()

  // `lines` drops one byte-order mark from the start, and the CR of each Windows line end.
  for index, line in text.lines() {
    if line.trim_chars(spaces).is_empty() { continue }
    role = next_role(line, roles, head_count) catch problem {
      fail Mistake { line_number: index + 1, problem }
    }

    roles.push(role)
  }

  roles
}

fn next_role(line: Str, earlier: [Role], head_count: HeadCount) -> Role {
  claim if succeeds {
    earlier.size < head_count and every other in earlier { not clash(other, result) }
  }

  if earlier.size >= head_count { fail Problem.too_many_birds(head_count) }
  role = parse_role(line)
  for other in earlier {
    if shared_field(other, role) is some(field) { fail Problem.repeated(field) }
  }

  role
}

fn shared_field(a: Role, b: Role) -> Field? {
  claim (result is not none) == clash(a, b)

  if a.name is some(one) and b.name is some(other) and name_key(one) == name_key(other) {
    return :name
  }

  if a.route is not none and a.route?.color() == b.route?.color() { return :color }
  if a.excuse is not none and a.excuse == b.excuse { return :excuse }
  none
}

fn parse_role(line: Str) -> Role {
  if line.count(",") >= Field.all.size { fail Problem.too_many_fields }
  var fields = line.split(',').map(field => field.trim_chars(spaces))
  fields.grow_to(Field.all.size, "")
  Role {
    name: parse_name(fields[0]),
    route: parse_route(fields[1]),
    excuse: parse_word(fields[2], :excuse, Excuse.all, excuse => excuse.word),
    headwear: parse_word(fields[3], :headwear, Headwear.all, headwear => headwear.word),
  }
}

fn parse_name(name: Str) -> Text? {
  if name.is_empty() { return none }
  if name.char_count() > max_name_length { fail Problem.long_name }
  if name.char_list().any(each => unicode.category(each) == :control) {
    fail Problem.control_character
  }

  // These would carry on into the words that follow the name.
  if name.char_list().any(each => each is '\u{202a}'..='\u{202e}' | '\u{2066}'..='\u{2069}') {
    fail Problem.direction_control
  }

  name
}

fn parse_route(word: Str) -> Route? {
  // The field is read as a code just when it is one, and then as exactly that color.
  claim if is_code(word) {
    succeeds and result is some(:code(code)) and code == value_of_digits(word.bytes[1..], 16)
  } else {
    fails or result is not some(:code(_))
  }

  if parse_code(word) is some(code) { return :code(code) }
  Route.named(try parse_word(word, :color, NamedColor.all, color => color.name))
}

// Reads # and exactly six hex digits, as in #00205b.
fn parse_code(word: Str) -> ColorCode? {
  digits = try word.strip_prefix("#")
  if digits.size != 6 { return none }
  ColorCode(try digits.parse_digits(16))
}

spec fn is_code(word: [u8]) -> Bool {
  word.size == 7
    and word[0] == '#'
    and every digit in word[1..] { digit is '0'..='9' | 'a'..='f' | 'A'..='F' }
}

fn parse_word<T: Copy>(word: Str, field: Field, choices: [T], spelling: fn(T) -> Text) -> T? {
  if word.is_empty() { return none }
  choices.first_where(choice => spelling(choice).equals_no_case_ascii(word))
    else fail Problem.unknown(field, word)
}

pub fn write(penguins: [Penguin]) -> Text {
  var text = ""
  for penguin in penguins {
    Penguin { name, route, excuse, build } = penguin
    text.add("{name}, {route.spelling()}, {excuse.word}, {build.headwear.word}\n")
  }

  // A name may begin with this character, and `parse` drops one from the start of the file.
  if text.starts_with(byte_order_mark) { byte_order_mark + text } else { text }
}
