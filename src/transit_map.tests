// These tests read the finished SVG back, as someone tracing it with a finger would.
import ./timetable { HeadCount }

fn attribute(tag: Str, name: Str) -> Str {
  rest = tag.cut_text(" {name}='").1 else panic("{tag} has no {name}")
  rest.cut('\'').0
}

fn number(text: Str) -> F64 { text.to_float() else panic("{text} isn't a number") }

fn tags(source: Str, start: Str) -> List<Str> {
  source.split('<').filter(tag => tag.starts_with(start))
}

data Spot { x: F64, y: F64 }

fn corners(tag: Str) -> List<Spot> {
  attribute(tag, "points").words().map(pair => {
    (x, y) = pair.cut(',')
    Spot { x: number(x), y: number(y else "") }
  })
}

// Where the line is, at this height on the page.
fn x_at(line: [Spot], y: F64) -> F64? {
  for at in 1..line.size {
    (from, to) = (line[at - 1], line[at])
    if from.y <= y <= to.y and from.y < to.y {
      return from.x + (to.x - from.x) * (y - from.y) / (to.y - from.y)
    }
  }

  none
}

// The middle of the baseline of each sprite of this bird, in the order that they're drawn.
fn footprints(source: Str, bird: Int) -> List<Spot> {
  tags(source, "use href='#bird{bird}-").map(tag => {
    Spot { x: number(attribute(tag, "x")) + 20.0, y: number(attribute(tag, "y")) + 38.0 }
  })
}

fn lines_of(source: Str, colony: Colony, bird: Int) -> List<List<Spot>> {
  color = "#{colony.penguins[bird].route.color.hex(6)}"
  own = tags(source, "polyline class='line'").filter(tag => attribute(tag, "stroke") == color)
  own.map(tag => corners(tag))
}

test "the lines and the interchanges match the frames" (seed: u64, head_count: HeadCount) {
  set_time_limit(120s)
  colony = Colony(seed, head_count)
  source = draw(colony, Atlas(colony))
  rows = 3 * head_count + 1
  feet = List.filled_by(head_count, bird => footprints(source, bird))
  routes = List.filled_by(head_count, bird => lines_of(source, colony, bird)[0])
  for bird, route in routes {
    expect feet[bird].size >= rows
    for foot in feet[bird][..rows] { expect x_at(route, foot.y) == foot.x }
    expect feet[bird][rows - 1].x == feet[bird][0].x
  }

  rings = tags(source, "circle class='swap'").map(tag => {
    Spot { x: number(attribute(tag, "cx")), y: number(attribute(tag, "cy")) }
  })

  var swap_count = 0
  for row in 1..rows {
    for a in 0..head_count {
      for b in 0..head_count {
        if feet[a][row - 1].x <= feet[b][row - 1].x or feet[a][row].x > feet[b][row].x { continue }
        swap_count += 1
        in_gap = rings.filter(ring => feet[a][row - 1].y < ring.y < feet[a][row].y)
        on_both = in_gap.filter(ring => [a, b].all(bird => x_at(routes[bird], ring.y) == ring.x))
        expect on_both.size == 1
        (dodger, passer) = (colony.penguins[a].name, colony.penguins[b].name)
        expect source.contains(
          "cx='{on_both[0].x}' cy='{on_both[0].y}' r='5'><title>{dodger} slips behind {passer}<"
        )
      }
    }
  }

  expect rings.size == swap_count
  expect swap_count == head_count * (head_count - 1)
}
