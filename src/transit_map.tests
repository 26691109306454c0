// These tests read the finished SVG back, as someone tracing it with a finger would.
import ./excuses { Excuse }
import ./sample_colonies { with_diver, with_long_names }
import ./timetable { HeadCount }
import ./tracing {
  Spot, attribute, corners, held_labels, is_on_page, is_under, labels, lines_of, marks, number,
  page_end, spot_of, tags,
}

// Where the line is, at this height on the page.
fn x_at(line: [Spot], y: F64) -> F64? {
  for at in 1..line.size {
    (from, to) = (line[at - 1], line[at])
    if from.y <= y <= to.y and from.y < to.y {
      return from.x + (to.x - from.x) * (y - from.y) / (to.y - from.y)
    }
  }

  none
}

// The middle of the baseline of each sprite of this bird, in the order that they're drawn.
fn footprints(source: Str, bird: Int) -> List<Spot> {
  tags(source, "use href='#bird{bird}-").map(tag => {
    Spot { x: number(attribute(tag, "x")) + 20.0, y: number(attribute(tag, "y")) + 38.0 }
  })
}

test "the lines and the interchanges match the frames" (seed: u64, head_count: HeadCount) {
  set_time_limit(120s)
  colony = Colony(seed, head_count)
  source = draw(colony, Atlas(colony))
  rows = 3 * head_count + 1
  feet = List.filled_by(head_count, bird => footprints(source, bird))
  routes = List.filled_by(head_count, bird => lines_of(source, colony, bird)[1])
  for bird, route in routes {
    expect feet[bird].size == rows + 4
    for foot in feet[bird][..rows] { expect x_at(route, foot.y) == foot.x }
    expect feet[bird][rows - 1].x == feet[bird][0].x
    for at in 1..route.size {
      (across, down) = ((route[at].x - route[at - 1].x).abs(), route[at].y - route[at - 1].y)
      expect down >= 0.0 and (across == 0.0 or across == down)
    }
  }

  rings = tags(source, "circle class='swap'").map(tag => {
    Spot { x: number(attribute(tag, "cx")), y: number(attribute(tag, "cy")) }
  })

  var swap_count = 0
  for row in 1..rows {
    for a in 0..head_count {
      for b in 0..head_count {
        if feet[a][row - 1].x <= feet[b][row - 1].x or feet[a][row].x > feet[b][row].x { continue }
        swap_count += 1
        in_gap = rings.filter(ring => feet[a][row - 1].y < ring.y < feet[a][row].y)
        on_both = in_gap.filter(ring => [a, b].all(bird => x_at(routes[bird], ring.y) == ring.x))
        expect on_both.size == 1
        (dodger, passer) = (colony.penguins[a].name, colony.penguins[b].name)
        expect source.contains(
          "cx='{on_both[0].x}' cy='{on_both[0].y}' r='5'><title>{dodger} slips behind {passer}<"
        )
      }
    }
  }

  expect rings.size == swap_count
  expect swap_count == head_count * (head_count - 1)
}

test "one branch line leaves the loop and ends in the sea" (
  seed: u64,
  head_count: HeadCount,
  pick: u8,
) {
  set_time_limit(120s)
  diver = Int(pick) % head_count
  colony = with_diver(Colony(seed, head_count), diver)
  source = draw(colony, Atlas(colony))
  sea = tags(source, "rect class='sea'")[0]
  (left, top) = (number(attribute(sea, "x")), number(attribute(sea, "y")))
  (right, bottom) = (left + number(attribute(sea, "width")), top + number(attribute(sea, "height")))
  var divers = 0
  for bird in 0..head_count {
    [branch, main] = lines_of(source, colony, bird) else panic("each bird has two lines")
    feet = footprints(source, bird)[3 * head_count + 1..]
    for foot in feet { expect x_at(branch, foot.y) == foot.x }
    for at in 1..branch.size {
      (across, down) = ((branch[at].x - branch[at - 1].x).abs(), branch[at].y - branch[at - 1].y)
      expect across == 0.0 or down == 0.0 or across == down
    }

    end = branch[branch.size - 1]
    if left < end.x < right and top < end.y < bottom {
      divers += 1
      expect bird == diver
      bar = tags(source, "path stroke='#{colony.penguins[bird].route.color().hex(6)}'")
      expect bar.map(tag => copy attribute(tag, "d")) == ["M{end.x - 10.0} {end.y}h20"]
      expect x_at(main, branch[0].y) == branch[0].x
      expect feet[1].x == feet[0].x

      // It leaves just below the middle stop of the diver's turn.
      on_loop = footprints(source, bird)
      expect on_loop[3 * diver + 1].y < branch[0].y < on_loop[3 * diver + 2].y
    } else {
      expect feet[1].x == feet[0].x - 27.0
    }
  }

  expect divers == 1
}

test "the map's frames are the animation's" (seed: u64, head_count: HeadCount, pick: u8) {
  colony = with_diver(Colony(seed, head_count), Int(pick) % head_count)
  played = film.main_loop(colony.timetable)
  stops = (played + [played[0]]).chunks(12).map(run => run[0])
  other = ending.frames(colony.timetable, colony.diver)
  expect frames(colony) == stops + other.chunks(12).map(run => run[0])
}

test "the map names every line and every station" {
  colony = Colony(5, 4)
  source = draw(colony, Atlas(colony))
  expect source.contains("Seed 5, 4 penguins")
  for penguin in colony.penguins { expect source.contains(">{penguin.name} line<") }
  for name in colony.station_names {
    escaped: Html = ">{name}</text>"
    expect source.contains(escaped.text())
  }
}

test "the key gives each line's color the name and the excuse of the bird that it runs through" {
  set_time_limit(120s)
  colony = Colony(11, each(2, 4, 5, 13, 16))
  source = draw(colony, Atlas(colony))
  swatches = marks(source).filter(mark => mark.outline.ends_with("h16v4h-16z"))
  expect swatches.size == colony.penguins.size
  for penguin in colony.penguins {
    [swatch] = swatches.filter(mark => mark.color == penguin.route.color()) else {
      panic("each line is in the key once")
    }

    beside = labels(source).filter(each => {
      16.0 < each.x - swatch.x < 30.0 and 0.0 < each.y - swatch.y < 20.0
    })

    expect beside.map(each => each.words) == ["{penguin.name} line", penguin.excuse.description]

    // It's on the page, clear of the loop's ledges and above the junction.
    fork = spot_of(tags(source, "use href='#ledge")[1])
    expect fork.x + F64(stage.frame_width(colony.timetable.head_count)) < swatch.x
    expect swatch.x + 130.0 < page_end(source).x and beside[1].y < fork.y + 54.0
  }
}

// What's written level with the ledge whose corner this is, within 10 pixels of `x`.
fn sign_at(source: Str, ledge: Spot, x: F64) -> List<Text> {
  beside = labels(source).filter(each => {
    (each.x - x).abs() < 10.0 and ledge.y + 27.0 < each.y <= ledge.y + 54.0
  })

  beside.map(each => each.words)
}

test "each ledge has its own station's name beside it" {
  set_time_limit(120s)
  (head_count, diver, fork) = each((2, 0, 2), (3, 0, 2), (16, 0, 2), (3, 1, 5), (16, 15, 47))
  colony = with_diver(Colony(5, head_count), diver)
  source = draw(colony, Atlas(colony))
  ledges = tags(source, "use href='#ledge").map(tag => spot_of(tag))
  stops = 3 * head_count
  signs = ledges[..stops + 1].map(ledge => sign_at(source, ledge, ledge.x))
  for stop, name in colony.station_names { expect signs[stop] == [name, "stop {stop + 1}"] }
  expect signs[stops] == [colony.station_names[0], "and round again"]

  width = F64(stage.frame_width(head_count))
  expect ledges[stops + 1..].map(ledge => sign_at(source, ledge, ledge.x + width)) == [
    ["On the Count of Three", "stop {fork}, but then..."],
    ["Volunteer's Point", "everyone else steps back"],
    ["Mind the Gap", "no return tickets"],
    ["The Sea", "terminus"],
  ]
}

test "at a station that's named after an excuse, the bird at the edge is making it" {
  colony = Colony(each(1, 2, 3), 4)
  source = draw(colony, Atlas(colony))
  for (station, excuse) in [
    ("Moonwalk Crescent", Excuse.moonwalk),
    ("Bow Road", Excuse.bow),
    ("Footing Broadway", Excuse.feet),
  ] {
    sign = labels(source).first_where(each => each.words == station) else panic("no {station}")
    on_ledge = tags(source, "use href='#bird").filter(tag => {
      spot = spot_of(tag)
      sign.y - 54.0 < spot.y < sign.y and spot.x < sign.x + F64(stage.frame_width(4))
    })

    leader = on_ledge.max_by(tag => spot_of(tag).x) else panic("nobody is at {station}")
    bird = colony.penguins.find_where(penguin => penguin.excuse == excuse) else panic("not cast")
    expect attribute(leader, "href").cut('_').0 == "#bird{bird}-excuse-0"
  }
}

test "there's a tick in a bird's color under it wherever it's on the ice" {
  diver = each(0, 3)
  colony = with_diver(Colony(8, 5), diver)
  source = draw(colony, Atlas(colony))
  for bird, penguin in colony.penguins {
    feet = footprints(source, bird)
    on_ice = if bird == diver { feet[..feet.size - 2] } else { feet[..] }
    own = marks(source).filter(mark => {
      mark.color == penguin.route.color() and mark.outline.ends_with("h8v3h-8z")
    })

    expect own.map(mark => mark.outline).join("")
      == on_ice.map(foot => "M{foot.x - 2.0} {foot.y + 7.0}h8v3h-8z").join("")
  }
}

test "every ledge, the sea and every line are wholly on the page" {
  set_time_limit(120s)
  (head_count, diver) = each((2, 0), (3, 0), (16, 0), (2, 1), (3, 1), (16, 15))
  colony = with_diver(Colony(4, head_count), diver)
  source = draw(colony, Atlas(colony))
  (end, width) = (page_end(source), F64(stage.frame_width(head_count)))
  for ledge in tags(source, "use href='#ledge") {
    expect is_on_page(spot_of(ledge), width, 54.0, end)
  }

  sea = tags(source, "rect class='sea'")[0]
  expect is_on_page(spot_of(sea), width, number(attribute(sea, "height")), end)
  for route in tags(source, "polyline") {
    expect corners(route).all(spot => is_on_page(spot, 0.0, 0.0, end))
  }

  // The terminus is 24 pixels by 8, with water all round it.
  terminus = lines_of(source, colony, diver)[0].last() else panic("the branch has an end")
  expect spot_of(sea).x + 12.0 < terminus.x < spot_of(sea).x + width - 12.0
  expect spot_of(sea).y + 20.0
    < terminus.y
    < spot_of(sea).y + number(attribute(sea, "height")) - 20.0
}

test "nothing is painted over what has to be seen" {
  colony = Colony(4, 3)
  source = draw(colony, Atlas(colony))

  // The paper and the sea are at the back.
  expect is_under(source, "rect", "use href='#ledge")
  expect is_under(source, "use href='#ledge", "polyline")
  expect is_under(source, "polyline", "circle class='swap'")
  expect is_under(source, "polyline", "use href='#bird")
}

test "a long name in the key ends before the next column, and on the page" {
  set_time_limit(120s)
  colony = with_long_names(Colony(4, each(2, 5, 9, 13)))
  source = draw(colony, Atlas(colony))
  swatches = marks(source).filter(mark => mark.outline.ends_with("h16v4h-16z"))
  expect held_labels(source).size == colony.penguins.size
  for (start, end) in held_labels(source) {
    expect end < page_end(source).x
    expect swatches.all(swatch => swatch.x < start.x or end < swatch.x)
  }
}
