// A grid of pixels, with x running right and y running down.
import xxh

// Red, green and blue, as in 0xrrggbb.
pub type Color = u32

pub data Point { x: Int, y: Int }

// A pixel that's none is transparent.
pub type Canvas { pub readonly width: Int, pub readonly height: Int, pixels: List<Color?> }

pub fn Canvas.new(width: Size, height: Size) -> Canvas {
  Canvas { width, height, pixels: List.filled(width * height, none) }
}

// Nothing is ever clipped, so a drawing that strays off its canvas is a bug that gets noticed.
fn Canvas.index(self, x: Int, y: Int) -> Int {
  require 0 <= x < @width, 0 <= y < @height

  y * @width + x
}

pub fn Canvas.pixel(self, x: Int, y: Int) -> Color? { @pixels[@index(x, y)] }

pub fn Canvas.paint(edit self, x: Int, y: Int, color: Color?) { @pixels[@index(x, y)] = color }

// Draws another canvas over this one, with its top left corner at `corner`.
pub fn Canvas.stamp(edit self, other: Canvas, corner: Point) {
  for y in 0..other.height {
    for x in 0..other.width {
      if other.pixel(x, y) is some(color) { @paint(corner.x + x, corner.y + y, color) }
    }
  }
}

pub fn Canvas.mirrored(self) -> Canvas {
  var mirror = Canvas(@width, @height)
  for y in 0..@height {
    for x in 0..@width { mirror.paint(@width - 1 - x, y, @pixel(x, y)) }
  }

  mirror
}

// A hash of its size and its pixels, which carries on from an earlier one.
pub fn Canvas.hash(self, earlier: u64) -> u64 {
  var contents = copy "{@width} {@height}\n".bytes
  for pixel in @pixels { contents.put_le32(pixel else u32.max_value()) }
  xxh.xxh64(contents, seed: earlier)
}

// PPM has no transparency, so `background` shows wherever nothing was drawn.
pub fn Canvas.ppm(self, background: Color) -> List<u8> {
  var file = copy "P6\n{@width} {@height}\n255\n".bytes
  for pixel in @pixels { file.extend((pixel else background).be_bytes()[1..]) }
  file
}

test "a stamp covers only where it's drawn" {
  var under = Canvas(3, 1), over = Canvas(2, 1)
  under.paint(1, 0, 0x111111)
  over.paint(1, 0, 0x222222)
  under.stamp(over, Point { x: 1, y: 0 })
  expect under.pixels == [none, 0x111111, 0x222222]
  expect under.mirrored().pixels == [0x222222, 0x111111, none]
}

test "a PPM file has a header, and then each row's red, green and blue" {
  var canvas = Canvas(1, 2)
  canvas.paint(0, 1, 0x414243)
  expect canvas.ppm(0x78797a) == "P6\n1 2\n255\nxyzABC".bytes
}
