// The colors that a bird can wear, and all the arithmetic on colors.
import ./canvas { Color }

// A bird's color, as it was asked for. A code can be the very color that a word names, so compare
// two routes by `color`.
pub type Route = named(NamedColor) | code(ColorCode)

pub type ColorCode = Color where it <= 0xffffff

pub table Route.color(self) -> Color {
  :named(named) => named.color
  :code(code)   => code
}

// How it's printed, and how a cast file spells it.
pub table Route.spelling(self) -> Text {
  :named(named) => named.name
  :code(code)   => "#{code.hex(6)}"
}

pub table NamedColor | color: Color {
  red                | 0xe32630
  blue               | 0x1660e0
  green              | 0x119c3f
  gold               | 0xf7c400
  magenta            | 0xe028b8
  orange             | 0xff7a0d
  cyan               | 0x0fc0e8
  violet             | 0x7d32d1
  lime               | 0x92d40f
  brown              | 0x9c5a1a
  teal               | 0x00807f
  pink               | 0xff82ae
  claret             | 0x96104a
  mint               | 0x25dba0
  olive              | 0x7d8200
  lilac              | 0xa58cff
}

claim every named: NamedColor { not is_pale(named.color) }

// The first colors are the easiest to tell apart, so a small colony draws from those alone.
pub const clearest_colors = 8

const look_alike_distance = 70

// Returns the one of the 16 that a color counts as when open colors are filled. If none of them is
// near enough, it returns the color itself.
pub fn look_alike_or_itself(color: Color) -> Color {
  claim every named: NamedColor { (result == named.color) == counts_as(color, named) }
  claim every named: NamedColor { color != named.color or result == color }

  nearest = NamedColor.all.min_by(named => squared_distance(color, named.color))
    else panic("there are 16 colors")
  is_near = squared_distance(color, nearest.color) <= look_alike_distance * look_alike_distance
  if is_near { nearest.color } else { color }
}

// A code counts as the nearest of the 16, if that's at most 70 away. A tie goes to the first.
pub spec fn counts_as(code: Color, named: NamedColor) -> Bool {
  opaque

  own = squared_distance(code, named.color)
  own <= 70 * 70 and every other: NamedColor {
    rival = squared_distance(code, other.color)
    if Int(other) < Int(named) { own < rival } else { own <= rival }
  }
}

// The same color, with a quarter less light.
pub fn shaded(color: Color) -> Color { color - ((color >> 2) & 0x3f3f3f) }

expect shaded(0xff8004) == 0xc06003

// Its red, green and blue, each from 0 to 255.
fn levels(color: Color) -> (Int, Int, Int) {
  (Int(color) / 0x10000 % 0x100, Int(color) / 0x100 % 0x100, Int(color) % 0x100)
}

pub fn is_pale(color: Color) -> Bool {
  (red, green, blue) = levels(color)
  3 * red + 6 * green + blue >= 2100
}

pub fn squared_distance(a: Color, b: Color) -> Int {
  (one, other) = (levels(a), levels(b))
  (red, green, blue) = (one.0 - other.0, one.1 - other.1, one.2 - other.2)
  red * red + green * green + blue * blue
}

test squared_distance {
  0x102030, 0x111e34 => 21
  0x000000, 0xffffff => 195_075
}
