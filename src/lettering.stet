// The type and the heading that the two posters share.
import markup
import unicode
import ./colony { Colony }
import ./palette
import ./svg { hex }
import ./type_widths

pub const margin = 20
pub const heading_height = 58

pub table Style | size: F64 | weight: Int {
  title         | 19.0      | 700
  name          | 8.5       | 700
  note          | 7.5       | 400
}

pub type Align = start | middle | end

// y is the baseline.
pub fn label(words: Str, x: Int, y: Int, style: Style, align: Align = :start) -> Html {
  """
    <text x='{x}' y='{y}' font-size='{style.size}' font-weight='{style.weight}' text-anchor='{align}'>{words}</text>

    """
}

// A label for words that someone else chose, which starts at x and takes no more than `room`.
//
// It's set small enough to fit at its natural width. If it has a character of unknown width, it's
// also given an exact length, which the viewer squeezes or stretches it to.
pub fn fitted_label(words: Str, x: Int, y: Int, style: Style, room: Int) -> Html {
  glyphs = unicode.graphemes(words).list()
  ems = glyphs.sum(glyph => widest_ems(glyph) else guessed_ems(glyph))
  is_held = glyphs.any(glyph => widest_ems(glyph) is none)

  // Accents can be piled on one letter, and would reach the label above or below.
  pile = glyphs.map(glyph => accent_count(glyph)).max() else 0
  largest = min(style.size, min(F64(room) / ems, 2.0 * style.size / F64(pile + 1)))
  if largest == style.size and not is_held and not words.contains("  ") {
    return label(words, x, y, style)
  }

  size = (largest * 10.0).floor() / 10.0
  if not is_held {
    return """
      <text x='{x}' y='{y}' font-size='{size}' font-weight='{style.weight}' xml:space='preserve'>{words}</text>

      """
  }

  length = (size * ems * 10.0).floor() / 10.0
  """
    <text x='{x}' y='{y}' font-size='{size}' font-weight='{style.weight}' textLength='{length}' lengthAdjust='spacingAndGlyphs' xml:space='preserve'>{words}</text>

    """
}

fn widest_ems(glyph: Str) -> F64? {
  var ems = 0.0
  for character in unicode.nfc(glyph).chars { ems += try type_widths.widest(character) }
  ems
}

fn guessed_ems(glyph: Str) -> F64 {
  match unicode.display_width(glyph) {
    0 => 0.1
    1 => 0.88
    else => 1.2
  }
}

fn accent_count(glyph: Str) -> Int {
  glyph.char_list().count(each => unicode.category(each) is :nonspacing_mark | :enclosing_mark)
}

// A sheet of paper with a heading, under which the body is drawn.
pub fn poster(colony: Colony, subject: Str, width: Int, height: Int, body: Html) -> Text {
  title = "After You, Penguin Lines"
  subtitle = "{subject}. Seed {colony.seed}, {colony.penguins.size} penguins."
  page: Html = """
    <rect width='{width}' height='{height}' fill='{hex(palette.paper)}'/>
    <rect width='{width}' height='{heading_height}' fill='{hex(palette.ink)}'/>
    <g font-family='Gill Sans, Helvetica, Arial, sans-serif' fill='{hex(palette.ink)}'>
    <g fill='{hex(palette.white)}'>
    {label(title, margin, 30, :title)}{label(subtitle, margin, 45, :note)}</g>
    {body}</g>

    """

  svg.document("{title}: {subtitle}", width, height, 2, page)
}
