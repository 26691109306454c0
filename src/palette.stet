// The colors that every colony shares. Route colors are in colony.stet.
import ./canvas { Color }

pub const ink: Color = 0x1b2236
pub const plumage: Color = 0x27304a
pub const flipper: Color = 0x4a5878
pub const white: Color = 0xffffff
pub const belly_shade: Color = 0xd5deeb
pub const beak: Color = 0xffa022
pub const far_foot: Color = 0xd97a12
pub const steel: Color = 0x93a1b5
pub const cardboard: Color = 0xdcae6c
pub const straw: Color = 0xffd23e
pub const water: Color = 0x58aee0
pub const deep_water: Color = 0x1f6fb5
pub const ice: Color = 0xc3e1f0
pub const ice_outline: Color = 0x94bfd8

pub const paper: Color = 0xf3f8fa

// No sprite uses this unless a cast gives it as a code, so it can be keyed out of a PPM sheet.
pub const sky: Color = 0xe4f2f7

// The same color, with a quarter less light.
pub fn shaded(color: Color) -> Color { color - ((color >> 2) & 0x3f3f3f) }

expect shaded(0xff8004) == 0xc06003

// Its red, green and blue, each from 0 to 255.
fn levels(color: Color) -> (Int, Int, Int) {
  (Int(color) / 0x10000 % 0x100, Int(color) / 0x100 % 0x100, Int(color) % 0x100)
}

pub fn is_pale(color: Color) -> Bool {
  (red, green, blue) = levels(color)
  3 * red + 6 * green + blue >= 2100
}

pub fn squared_distance(a: Color, b: Color) -> Int {
  (one, other) = (levels(a), levels(b))
  (red, green, blue) = (one.0 - other.0, one.1 - other.1, one.2 - other.2)
  red * red + green * green + blue * blue
}

test squared_distance {
  0x102030, 0x111e34 => 21
  0x000000, 0xffffff => 195_075
}
