// The type and the heading that the two posters share.
import markup
import ./colony { Colony }
import ./palette
import ./svg { hex }

pub const margin = 20
pub const heading_height = 58

pub table Style | size: F64 | weight: Int {
  title         | 19.0      | 700
  name          | 8.5       | 700
  note          | 7.5       | 400
}

pub type Align = start | middle | end

// y is the baseline.
pub fn label(words: Str, x: Int, y: Int, style: Style, align: Align = :start) -> Html {
  """
    <text x='{x}' y='{y}' font-size='{style.size}' font-weight='{style.weight}' text-anchor='{align}'>{words}</text>

    """
}

// A sheet of paper with a heading, under which the body is drawn.
pub fn poster(colony: Colony, subject: Str, width: Int, height: Int, body: Html) -> Text {
  title = "After You, Penguin Lines"
  subtitle = "{subject}. Seed {colony.seed}, {colony.penguins.size} penguins."
  page: Html = """
    <rect width='{width}' height='{height}' fill='{hex(palette.paper)}'/>
    <rect width='{width}' height='{heading_height}' fill='{hex(palette.ink)}'/>
    <g font-family='Gill Sans, Helvetica, Arial, sans-serif' fill='{hex(palette.ink)}'>
    <g fill='{hex(palette.white)}'>
    {label(title, margin, 30, :title)}{label(subtitle, margin, 45, :note)}</g>
    {body}</g>

    """

  svg.document("{title}: {subtitle}", width, height, 2, page)
}
