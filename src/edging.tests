// These tests look for the edges and the cores in the finished pictures.
import ./album { pictures }
import ./cast_file
import ./colony { Colony }
import ./colors { ColorCode }
import ./roles { Role }
import ./sample_colonies { with_diver }
import ./sheet { Atlas }
import ./tracing { attribute, corners, lines_of, number, tags, without_sprites }
import ./transit_map

// A line or a filled outline. `stroke` is 0 wide if it's only filled.
data Shape { course: Text, paint: Text, stroke: F64 }

// Every shape but the sprites, in every SVG, in the order that they're painted.
fn shapes(first_bird: ColorCode) -> List<Shape> {
  colony = Colony(7, 2).recast([Role { route: :code(first_bird) }])
  var found = List<Shape>()
  for diver in 0..colony.penguins.size {
    chosen = with_diver(colony, diver)
    for picture in pictures(chosen).filter(each => each.file_name.ends_with(".svg")) {
      found.append(without_sprites(picture.contents.utf8_lossy()).split('<').filter_map(shape_of))
    }
  }

  found
}

fn shape_of(tag: Str) -> Shape? {
  course = attribute(tag, try ["d", "points"].first_where(name => tag.contains(" {name}='")))
  if course.strip_suffix("h20") is some(start) and start.cut(' ') is (x, some(y)) {
    // The terminus is one short stroke, which is taken as a box so that its ends need an edge too.
    box = "{x} {number(y) - 2.0}h20v4h-20z"
    Shape { course: box, paint: attribute(tag, "stroke"), stroke: 0.0 }
  } else if tag.contains(" stroke='") {
    Shape {
      course,
      paint: attribute(tag, "stroke"),
      stroke: number(attribute(tag, "stroke-width")),
    }
  } else if tag.contains(" fill='") {
    Shape { course, paint: attribute(tag, "fill"), stroke: 0.0 }
  } else {
    none
  }
}

fn is_edge_of(edge: Shape, shape: Shape) -> Bool {
  edge.course == shape.course
    and edge.paint == "#1b2236"
    and 1.0 <= edge.stroke - shape.stroke <= 2.0
}

// These are found by a color that nothing else has, since the pictures have white of their own.
fn worn_shapes() -> List<Shape> { shapes(0x123456).filter(shape => shape.paint == "#123456") }

fn expect_edges(color: ColorCode, is_pale: Bool) {
  (worn, painted) = (worn_shapes(), shapes(color))
  expect worn.size > 0
  for shape in worn {
    at = painted.find(Shape { ..shape, paint: "#{color.hex(6)}" }) else panic("it's another color")
    expect painted[..at].any(edge => is_edge_of(edge, shape)) == is_pale
  }
}

test "all that's painted in a bird's color has an edge under it, just if that's pale" (
  less_red: u8,
  less_green: u8,
  less_blue: u8,
) {
  set_time_limit(120s)
  (red, green, blue) = (255 - Int(less_red), 255 - Int(less_green), 255 - Int(less_blue))
  color = ColorCode(red * 0x10000 + green * 0x100 + blue)
  expect_edges(color, is_pale: 3 * red + 6 * green + blue >= 2100)
}

test "a color is pale from exactly 2,100" {
  set_time_limit(120s)
  for color in [0xd2d2d2, 0xbeff00, 0xf3f8fa, 0xffffff] { expect_edges(ColorCode(color), true) }

  for color in [0xd2d2d1, 0xbdff02, 0xf7c400, 0x1b2236] { expect_edges(ColorCode(color), false) }
}

test "a line that's white, or the color of the paper, has a dark edge" {
  colony = Colony(7, 4).recast(cast_file.parse("Ann, #ffffff\nBen, #f3f8fa\n", 4))
  source = transit_map.draw(colony, Atlas(colony))
  edges = tags(source, "polyline").filter(tag => {
    attribute(tag, "stroke") == "#1b2236" and number(attribute(tag, "stroke-width")) > 4.0
  })

  expect edges.size == 4
  for route in lines_of(source, colony, 0) + lines_of(source, colony, 1) {
    expect edges.any(edge => corners(edge) == route)
  }
}

test "a branch has a core that shows in its color, and a main line has none" {
  (color, core) = each(("#ffffff", "#1b2236"), ("#d2d2d2", "#1b2236"), ("#d2d2d1", "#ffffff"))
  colony = with_diver(Colony(7, 2).recast(cast_file.parse(", {color}", 2)), each(0, 1))
  source = transit_map.draw(colony, Atlas(colony))
  cores = tags(source, "polyline").filter(tag => number(attribute(tag, "stroke-width")) < 4.0)
  [branch, main] = lines_of(source, colony, 0) else panic("each bird has two lines")
  expect cores.filter(tag => corners(tag) == branch).map(tag => copy attribute(tag, "stroke"))
    == [core]
  expect cores.all(tag => corners(tag) != main)
}
