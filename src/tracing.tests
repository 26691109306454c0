// Helpers that read a finished SVG back, for the tests of the two posters.

pub fn attribute(tag: Str, name: Str) -> Str {
  rest = tag.cut_text(" {name}='").1 else panic("{tag} has no {name}")
  rest.cut('\'').0
}

pub fn number(text: Str) -> F64 { text.to_float() else panic("{text} isn't a number") }

pub fn tags(source: Str, start: Str) -> List<Str> {
  source.split('<').filter(tag => tag.starts_with(start))
}

pub data Spot { x: F64, y: F64 }

pub fn spot_of(tag: Str) -> Spot {
  Spot { x: number(attribute(tag, "x")), y: number(attribute(tag, "y")) }
}

// y is the baseline.
pub data Label { words: Text, x: F64, y: F64 }

pub fn labels(source: Str) -> List<Label> {
  tags(without_sprites(source), "text ").map(tag => {
    words = (tag.cut('>').1 else "").replace("&#39;", "'").replace("&amp;", "&")
    Label { words, x: spot_of(tag).x, y: spot_of(tag).y }
  })
}

// A shape that's filled with one color. x and y are where its outline starts.
pub data Mark { color: u32, outline: Text, x: F64, y: F64 }

pub fn marks(source: Str) -> List<Mark> {
  tags(without_sprites(source), "path fill='#").map(tag => {
    color = attribute(tag, "fill")[1..].parse_digits(16) else panic("{tag} has no color")
    outline = attribute(tag, "d")
    start = outline[1..].split_in(ascii_set(" hH")).list()
    Mark { color: u32(color), outline, x: number(start[0]), y: number(start[1]) }
  })
}

fn without_sprites(source: Str) -> Str { source.cut_text("</defs>").1 else panic("no sprites") }
