import ./bodies { Headwear }
import ./colors { ColorCode, Route }
import ./excuses { Excuse }
import ./roles { Role }
import ./sample_colonies { with_diver }
import ./tracing { attribute, number, tags, without_sprites }

// A line or a filled outline. `stroke` is 0 wide if it's only filled.
data Shape { course: Text, paint: Text, stroke: F64 }

// Every shape but the sprites, in every SVG, in the order that they're painted.
fn shapes(first_bird: ColorCode) -> List<Shape> {
  colony = Colony(7, 2).recast([Role { route: :code(first_bird) }])
  var found = List<Shape>()
  for diver in 0..colony.penguins.size {
    chosen = with_diver(colony, diver)
    for picture in pictures(chosen).filter(each => each.file_name.ends_with(".svg")) {
      found.append(without_sprites(picture.contents.utf8_lossy()).split('<').filter_map(shape_of))
    }
  }

  found
}

fn shape_of(tag: Str) -> Shape? {
  course = attribute(tag, try ["d", "points"].first_where(name => tag.contains(" {name}='")))
  if course.strip_suffix("h20") is some(start) and start.cut(' ') is (x, some(y)) {
    // The terminus is one short stroke, which is taken as a box so that its ends need an edge too.
    box = "{x} {number(y) - 2.0}h20v4h-20z"
    Shape { course: box, paint: attribute(tag, "stroke"), stroke: 0.0 }
  } else if tag.contains(" stroke='") {
    Shape {
      course,
      paint: attribute(tag, "stroke"),
      stroke: number(attribute(tag, "stroke-width")),
    }
  } else if tag.contains(" fill='") {
    Shape { course, paint: attribute(tag, "fill"), stroke: 0.0 }
  } else {
    none
  }
}

fn is_edge_of(edge: Shape, shape: Shape) -> Bool {
  edge.course == shape.course
    and edge.paint == "#1b2236"
    and 1.0 <= edge.stroke - shape.stroke <= 2.0
}

// These are found by a color that nothing else has, since the pictures have white of their own.
fn worn_shapes() -> List<Shape> { shapes(0x123456).filter(shape => shape.paint == "#123456") }

fn expect_edges(color: ColorCode, is_pale: Bool) {
  (worn, painted) = (worn_shapes(), shapes(color))
  expect worn.size > 0
  for shape in worn {
    at = painted.find(Shape { ..shape, paint: "#{color.hex(6)}" }) else panic("it's another color")
    expect painted[..at].any(edge => is_edge_of(edge, shape)) == is_pale
  }
}

test "all that's painted in a bird's color has an edge under it, just if that's pale" (
  less_red: u8,
  less_green: u8,
  less_blue: u8,
) {
  set_time_limit(120s)
  (red, green, blue) = (255 - Int(less_red), 255 - Int(less_green), 255 - Int(less_blue))
  color = ColorCode(red * 0x10000 + green * 0x100 + blue)
  expect_edges(color, is_pale: 3 * red + 6 * green + blue >= 2100)
}

test "a color is pale from exactly 2,100" {
  set_time_limit(120s)
  for color in [0xd2d2d2, 0xbeff00, 0xf3f8fa, 0xffffff] { expect_edges(ColorCode(color), true) }

  for color in [0xd2d2d1, 0xbdff02, 0xf7c400, 0x1b2236] { expect_edges(ColorCode(color), false) }
}

// The sprites and ledges that a picture defines, as each one's id and what it draws.
fn stamps_in(source: Str) -> List<(Str, Str)> {
  source.split_text("<g id='").list()[1..].map(rest => {
    (rest.cut('\'').0, rest.cut('>').1?.cut_text("</g>").0 else panic("a group has an end"))
  })
}

fn animated_loop(colony: Colony) -> Text {
  picture = pictures(colony).first_where(each => each.file_name == "loop.svg") else panic("no loop")
  picture.contents.utf8_lossy()
}

test "a loop that's pasted after another colony's still has its own birds and ledge" {
  (first, second) = (animated_loop(Colony(0, 2)), animated_loop(Colony(5, 5)))
  taken = stamps_in(first).map(((id, _)) => id)
  expect taken.size > 0
  expect stamps_in(second).count(((id, _)) => taken.has(id)) == 0
}

// The ways in which a second colony can differ from the first, one at a time.
type Difference =
  | seed(u64)
  | head_count
  | color(Route)
  | excuse(Excuse)
  | headwear(Headwear)
  | diver

fn differing(plain: Colony, difference: Difference) -> Colony {
  match difference {
    :seed(seed) => Colony(seed, 2)
    :head_count => Colony(plain.seed, 3)
    :color(route) => plain.recast([Role {}, Role { route }])
    :excuse(excuse) => plain.recast([Role {}, Role { excuse }])
    :headwear(headwear) => plain.recast([Role {}, Role { headwear }])
    :diver => with_diver(plain, 1)
  }
}

// Ids and style sheets are all that pictures in one page share.
fn expect_no_mix_up(seed: u64, difference: Difference) {
  plain = Colony(seed, 2)
  var page = Map<Text, Text>(), styles = Set<Text>()
  for picture in pictures(plain) + pictures(differing(plain, difference)) {
    if not picture.file_name.ends_with(".svg") { continue }
    source = picture.contents.utf8_lossy()
    stamps = stamps_in(source)
    expect source.count(" id=") == stamps.size
    for (id, drawing) in stamps { expect page.get_or_insert(id, drawing) == drawing }

    own = Set.of(stamps.map(((id, _)) => "#{id}"))
    expect source.count("href=")
      == tags(source, "use ").count(tag => own.has(attribute(tag, "href")))
    styles.extend(tags(source, "style").map(tag => copy tag))
  }

  expect styles.size == 1
}

test "in a page of any two colonies' pictures, each id means one drawing" (
  seed: u64,
  difference: Difference,
) {
  set_time_limit(120s)
  expect_no_mix_up(seed, difference)
}

test "two casts aren't mixed up even if they differ by the least bit of one color" {
  set_time_limit(120s)
  near = Colony(7, 2).penguins[1].route.color() ^ each(0x1, 0x100, 0x10000)
  expect_no_mix_up(7, :color(:code(ColorCode(near))))
}
