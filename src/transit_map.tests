// These tests read the finished SVG back, as someone tracing it with a finger would.
import ./timetable { HeadCount }

fn attribute(tag: Str, name: Str) -> Str {
  rest = tag.cut_text(" {name}='").1 else panic("{tag} has no {name}")
  rest.cut('\'').0
}

fn number(text: Str) -> F64 { text.to_float() else panic("{text} isn't a number") }

fn tags(source: Str, start: Str) -> List<Str> {
  source.split('<').filter(tag => tag.starts_with(start))
}

data Spot { x: F64, y: F64 }

fn corners(tag: Str) -> List<Spot> {
  attribute(tag, "points").words().map(pair => {
    (x, y) = pair.cut(',')
    Spot { x: number(x), y: number(y else "") }
  })
}

// Where the line is, at this height on the page.
fn x_at(line: [Spot], y: F64) -> F64? {
  for at in 1..line.size {
    (from, to) = (line[at - 1], line[at])
    if from.y <= y <= to.y and from.y < to.y {
      return from.x + (to.x - from.x) * (y - from.y) / (to.y - from.y)
    }
  }

  none
}

// The middle of the baseline of each sprite of this bird, in the order that they're drawn.
fn footprints(source: Str, bird: Int) -> List<Spot> {
  tags(source, "use href='#bird{bird}-").map(tag => {
    Spot { x: number(attribute(tag, "x")) + 20.0, y: number(attribute(tag, "y")) + 38.0 }
  })
}

// The bird's line on the branch, and then its line on the loop.
fn lines_of(source: Str, colony: Colony, bird: Int) -> List<List<Spot>> {
  color = "#{colony.penguins[bird].route.color.hex(6)}"
  own = tags(source, "polyline class='line'").filter(tag => attribute(tag, "stroke") == color)
  own.map(tag => corners(tag))
}

test "the lines and the interchanges match the frames" (seed: u64, head_count: HeadCount) {
  set_time_limit(120s)
  colony = Colony(seed, head_count)
  source = draw(colony, Atlas(colony))
  rows = 3 * head_count + 1
  feet = List.filled_by(head_count, bird => footprints(source, bird))
  routes = List.filled_by(head_count, bird => lines_of(source, colony, bird)[1])
  for bird, route in routes {
    expect feet[bird].size == rows + 4
    for foot in feet[bird][..rows] { expect x_at(route, foot.y) == foot.x }
    expect feet[bird][rows - 1].x == feet[bird][0].x
  }

  rings = tags(source, "circle class='swap'").map(tag => {
    Spot { x: number(attribute(tag, "cx")), y: number(attribute(tag, "cy")) }
  })

  var swap_count = 0
  for row in 1..rows {
    for a in 0..head_count {
      for b in 0..head_count {
        if feet[a][row - 1].x <= feet[b][row - 1].x or feet[a][row].x > feet[b][row].x { continue }
        swap_count += 1
        in_gap = rings.filter(ring => feet[a][row - 1].y < ring.y < feet[a][row].y)
        on_both = in_gap.filter(ring => [a, b].all(bird => x_at(routes[bird], ring.y) == ring.x))
        expect on_both.size == 1
        (dodger, passer) = (colony.penguins[a].name, colony.penguins[b].name)
        expect source.contains(
          "cx='{on_both[0].x}' cy='{on_both[0].y}' r='5'><title>{dodger} slips behind {passer}<"
        )
      }
    }
  }

  expect rings.size == swap_count
  expect swap_count == head_count * (head_count - 1)
}

test "one branch line leaves the loop and ends in the sea" (seed: u64, head_count: HeadCount) {
  set_time_limit(120s)
  colony = Colony(seed, head_count)
  source = draw(colony, Atlas(colony))
  sea = tags(source, "rect class='sea'")[0]
  (left, top) = (number(attribute(sea, "x")), number(attribute(sea, "y")))
  (right, bottom) = (left + number(attribute(sea, "width")), top + number(attribute(sea, "height")))
  var divers = 0
  for bird in 0..head_count {
    [branch, main] = lines_of(source, colony, bird) else panic("each bird has two lines")
    feet = footprints(source, bird)[3 * head_count + 1..]
    for foot in feet { expect x_at(branch, foot.y) == foot.x }
    for at in 1..branch.size {
      (across, down) = ((branch[at].x - branch[at - 1].x).abs(), branch[at].y - branch[at - 1].y)
      expect across == 0.0 or down == 0.0 or across == down
    }

    end = branch[branch.size - 1]
    if left < end.x < right and top < end.y < bottom {
      divers += 1
      expect x_at(main, branch[0].y) == branch[0].x
      expect feet[1].x == feet[0].x
    } else {
      expect feet[1].x == feet[0].x - 27.0
    }
  }

  expect divers == 1
}

test "the map's frames are the animation's" (seed: u64, head_count: HeadCount) {
  colony = Colony(seed, head_count)
  played = film.main_loop(colony.timetable)
  stops = (played + [played[0]]).chunks(12).map(run => run[0])
  expect frames(colony) == stops + ending.frames(colony.timetable).chunks(12).map(run => run[0])
}

test "the map names every line and every station" {
  colony = Colony(5, 4)
  source = draw(colony, Atlas(colony))
  expect source.contains("Seed 5, 4 penguins")
  for penguin in colony.penguins { expect source.contains(">{penguin.name} line<") }
  for name in colony.station_names {
    escaped: Html = ">{name}</text>"
    expect source.contains(escaped.text())
  }
}
