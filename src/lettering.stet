// The type and the heading that the two posters share.
import markup
import ./colony { Colony }
import ./palette
import ./svg { hex }
import ./type_widths

pub const margin = 20
pub const heading_height = 58

pub table Style | size: F64 | weight: Int {
  title         | 19.0      | 700
  name          | 8.5       | 700
  note          | 7.5       | 400
}

pub type Align = start | middle | end

// y is the baseline.
pub fn label(words: Str, x: Int, y: Int, style: Style, align: Align = :start) -> Html {
  text_element(words, x, y, Setting { size: style.size, weight: style.weight, align })
}

// A label for words that someone else chose, which starts at x and takes no more than `room`.
//
// It's set small enough to fit at its natural width. If it has a character of unknown width, it's
// also given an exact length, which the viewer squeezes or stretches it to.
pub fn fitted_label(words: Str, x: Int, y: Int, style: Style, room: Int) -> Html {
  extent = type_widths.measure(words)
  size_for_room = F64(room) / extent.ems

  // Accents can be piled on one letter, and would reach the label above or below. One always fits.
  size_for_accents = 2.0 * style.size / F64(extent.most_accents + 1)
  largest = min(style.size, min(size_for_room, size_for_accents))

  // SVG shows a run of spaces as one, unless it's told to keep them, which `label` doesn't do.
  is_ordinary = largest == style.size and not extent.is_guessed and not words.contains("  ")
  if is_ordinary { return label(words, x, y, style) }

  size = down_to_tenths(largest)
  length = if extent.is_guessed { down_to_tenths(size * extent.ems) } else { none }
  text_element(words, x, y, Setting { size, weight: style.weight, length, keeps_spaces: true })
}

fn down_to_tenths(number: F64) -> F64 { (number * 10.0).floor() / 10.0 }

// How some words are set. Whatever is none is left out of the element.
data Setting {
  size: F64,
  weight: Int,
  align: Align? = none,
  length: F64? = none,
  keeps_spaces: Bool = false,
}

fn text_element(words: Str, x: Int, y: Int, setting: Setting) -> Html {
  Setting { size, weight, align, length, keeps_spaces } = setting
  adjust: Literal? = if length is none { none } else { "spacingAndGlyphs" }
  spaces: Literal? = if keeps_spaces { "preserve" } else { none }
  """
    <text x='{x}' y='{y}' font-size='{size}' font-weight='{weight}' text-anchor='{align}' textLength='{length}' lengthAdjust='{adjust}' xml:space='{spaces}'>{words}</text>

    """
}

// A sheet of paper with a heading, under which the body is drawn.
pub fn poster(colony: Colony, subject: Str, width: Int, height: Int, body: Html) -> Text {
  title = "After You, Penguin Lines"
  subtitle = "{subject}. Seed {colony.seed}, {colony.penguins.size} penguins."
  page: Html = """
    <rect width='{width}' height='{height}' fill='{hex(palette.paper)}'/>
    <rect width='{width}' height='{heading_height}' fill='{hex(palette.ink)}'/>
    <g font-family='Gill Sans, Helvetica, Arial, sans-serif' fill='{hex(palette.ink)}'>
    <g fill='{hex(palette.white)}'>
    {label(title, margin, 30, :title)}{label(subtitle, margin, 45, :note)}</g>
    {body}</g>

    """

  svg.document("{title}: {subtitle}", width, height, 2, page)
}
