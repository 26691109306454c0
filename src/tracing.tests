// Helpers that read a finished SVG back, for the tests of the pictures.
import ./colony { Colony }

pub fn attribute(tag: Str, name: Str) -> Str {
  rest = tag.cut_text(" {name}='").1 else panic("{tag} has no {name}")
  rest.cut('\'').0
}

pub fn number(text: Str) -> F64 { text.to_float() else panic("{text} isn't a number") }

pub fn tags(source: Str, start: Str) -> List<Str> {
  source.split('<').filter(tag => tag.starts_with(start))
}

pub data Spot { x: F64, y: F64 }

pub fn spot_of(tag: Str) -> Spot {
  Spot { x: number(attribute(tag, "x")), y: number(attribute(tag, "y")) }
}

pub fn corners(tag: Str) -> List<Spot> {
  attribute(tag, "points").words().map(pair => {
    (x, y) = pair.cut(',')
    Spot { x: number(x), y: number(y else "") }
  })
}

// The bird's line on the branch, and then its line on the loop.
pub fn lines_of(source: Str, colony: Colony, bird: Int) -> List<List<Spot>> {
  color = "#{colony.penguins[bird].route.color().hex(6)}"
  own = tags(source, "polyline class='line'").filter(tag => attribute(tag, "stroke") == color)
  own.map(tag => corners(tag))
}

// y is the baseline.
pub data Label { words: Text, x: F64, y: F64 }

pub fn labels(source: Str) -> List<Label> {
  tags(without_sprites(source), "text ").map(tag => {
    words = (tag.cut('>').1 else "").replace("&#39;", "'").replace("&amp;", "&")
    Label { words, x: spot_of(tag).x, y: spot_of(tag).y }
  })
}

// A shape that's filled with one color. x and y are where its outline starts.
pub data Mark { color: u32, outline: Text, x: F64, y: F64 }

pub fn marks(source: Str) -> List<Mark> {
  tags(without_sprites(source), "path fill='#").map(tag => {
    color = attribute(tag, "fill")[1..].parse_digits(16) else panic("{tag} has no color")
    outline = attribute(tag, "d")
    start = outline[1..].split_in(ascii_set(" hH")).list()
    Mark { color: u32(color), outline, x: number(start[0]), y: number(start[1]) }
  })
}

pub fn without_sprites(source: Str) -> Str { source.cut_text("</defs>").1 else panic("no sprites") }

// The page's bottom right corner.
pub fn page_end(source: Str) -> Spot {
  ["0", "0", x, y] = attribute(tags(source, "svg ")[0], "viewBox").words().list()[..] else {
    panic("the page starts at 0, 0")
  }

  Spot { x: number(x), y: number(y) }
}

// Whether a box with this top left corner is wholly on the page, and clear of the heading.
pub fn is_on_page(corner: Spot, width: F64, height: F64, end: Spot) -> Bool {
  0.0 <= corner.x <= end.x - width and 58.0 <= corner.y <= end.y - height
}

// Whether every tag of one kind is painted before any of another, and so can't hide it.
pub fn is_under(source: Str, lower: Str, upper: Str) -> Bool {
  all_tags = source.split('<').list()
  last_lower = all_tags.find_last_where(tag => tag.starts_with(lower)) else return false
  first_upper = all_tags.find_where(tag => tag.starts_with(upper)) else return false
  last_lower < first_upper
}

// Where each label that's held to a length begins, and the x at which it ends.
pub fn held_labels(source: Str) -> List<(Spot, F64)> {
  held = tags(source, "text ").filter(tag => tag.contains(" textLength="))
  held.map(tag => (spot_of(tag), spot_of(tag).x + number(attribute(tag, "textLength"))))
}
