// The type and the heading that the two posters share.
import markup
import unicode
import ./colony { Colony }
import ./palette
import ./svg { hex }

pub const margin = 20
pub const heading_height = 58

pub table Style | size: F64 | weight: Int {
  title         | 19.0      | 700
  name          | 8.5       | 700
  note          | 7.5       | 400
}

pub type Align = start | middle | end

// y is the baseline.
pub fn label(words: Str, x: Int, y: Int, style: Style, align: Align = :start) -> Html {
  """
    <text x='{x}' y='{y}' font-size='{style.size}' font-weight='{style.weight}' text-anchor='{align}'>{words}</text>

    """
}

// A label for words that someone else chose, which starts at x and takes no more than `room`.
//
// The viewer picks the font, so widths here are estimates. They're safe for Latin letters. Any
// other label is also given its exact length, which the viewer squeezes or stretches it to.
pub fn fitted_label(words: Str, x: Int, y: Int, style: Style, room: Int) -> Html {
  glyphs = unicode.graphemes(words).list()
  ems = glyphs.sum(glyph => width_in_ems(glyph))

  // Accents can be piled on one letter, and would reach the label above or below.
  pile = glyphs.map(glyph => accent_count(glyph)).max() else 0
  largest = min(style.size, min(F64(room) / ems, 2.0 * style.size / F64(pile + 1)))
  if largest == style.size and glyphs.all(glyph => is_latin(glyph)) and not words.contains("  ") {
    return label(words, x, y, style)
  }

  size = (largest * 10.0).floor() / 10.0
  length = (size * ems * 10.0).floor() / 10.0
  """
    <text x='{x}' y='{y}' font-size='{size}' font-weight='{style.weight}' textLength='{length}' lengthAdjust='spacingAndGlyphs' xml:space='preserve'>{words}</text>

    """
}

// These allow for a wide bold face, such as DejaVu Sans.
fn width_in_ems(glyph: Str) -> F64 {
  columns = unicode.display_width(glyph)
  if columns == 0 { return 0.1 }
  if columns > 1 { return 1.2 }

  // An accent can widen a narrow letter.
  is_bare = glyph.size == 1
  match unicode.nfd(glyph).char_list()[0] {
    'i' | 'j' | 'l' | 'I' | ' ' | '.' | '\'' if is_bare => 0.4
    'f' | 'r' | 't' | '-' if is_bare => 0.5
    'm' | 'w' | 'M' | 'W' | '@' | '%' => 1.2
    letter if unicode.is_lower(letter) or letter.is_digit() => 0.72
    else => 0.88
  }
}

// Whether it's one character, which is ASCII apart from any accents.
fn is_latin(glyph: Str) -> Bool { glyph.char_count() == 1 and unicode.nfd(glyph)[0] < 128 }

fn accent_count(glyph: Str) -> Int {
  glyph.char_list().count(each => unicode.category(each) is :nonspacing_mark | :enclosing_mark)
}

// A sheet of paper with a heading, under which the body is drawn.
pub fn poster(colony: Colony, subject: Str, width: Int, height: Int, body: Html) -> Text {
  title = "After You, Penguin Lines"
  subtitle = "{subject}. Seed {colony.seed}, {colony.penguins.size} penguins."
  page: Html = """
    <rect width='{width}' height='{height}' fill='{hex(palette.paper)}'/>
    <rect width='{width}' height='{heading_height}' fill='{hex(palette.ink)}'/>
    <g font-family='Gill Sans, Helvetica, Arial, sans-serif' fill='{hex(palette.ink)}'>
    <g fill='{hex(palette.white)}'>
    {label(title, margin, 30, :title)}{label(subtitle, margin, 45, :note)}</g>
    {body}</g>

    """

  svg.document("{title}: {subtitle}", width, height, 2, page)
}
