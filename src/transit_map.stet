// The group sheet: the frames at each stop run down the page, joined by a line for each bird.
import markup
import ./canvas { Color, Point }
import ./colony { Colony }
import ./deep_sea
import ./edging { Bar }
import ./ending { fork_stop }
import ./film { Frame, frames_per_stop }
import ./lettering { fitted_label, heading_height, label, margin }
import ./network { bend_top, row_pitch }
import ./palette
import ./sheet { Atlas, Scene }
import ./stage { frame_height, ice_level, slot_pitch }
import ./svg { hex }

const names_width = 104
const line_width = 4

// The branch line runs on this far below its last frame, and ends at a bar of this length.
const terminus_depth = 30
const terminus_length = 20

// In the sea, the branch line and its terminus have this much white around them.
const halo = 2

// The sea goes down at least this far, even if the branch then ends below the loop.
const least_sea_depth = row_pitch

// Frames, one below another. The corner is the first one's top left.
data Column { rows: List<Frame>, corner: Point }

fn Column.top(self, row: Int) -> Int { @corner.y + row * row_pitch }

fn Column.bottom(self) -> Int { @top(@rows.size - 1) + frame_height }

// Draws one layer of every row, so that the lines can go between the ledges and the birds.
fn Column.draw(self, atlas: Atlas, layer: fn(Frame) -> Scene) -> Html {
  var drawn = List<Html>()
  for row, frame in @rows {
    drawn.push(svg.place(layer(frame), atlas, @corner.x, @top(row)))
  }

  Html.join(drawn)
}

// The first frame comes again at the end, so that the swaps which close the loop are shown too.
fn loop_rows(colony: Colony) -> List<Frame> {
  stops = colony.timetable.stops.size
  List.filled_by(stops + 1, row => film.frame(colony.timetable, row % stops, 0))
}

fn branch_rows(colony: Colony) -> List<Frame> {
  ending.Stop.all.map(stop => ending.frame(colony.timetable, colony.diver, stop, 0))
}

// The frames on the map: the loop's, and then the branch's.
pub fn frames(colony: Colony) -> List<Frame> {
  // They're the very frames that are played, one in every 12.
  spec played = film.main_loop(colony.timetable)
  spec other = ending.frames(colony.timetable, colony.diver)
  spec stops = colony.timetable.stops.size
  claim result.size == stops + 1 + 4
  claim every stop in 0..stops { result[stop] == played[stop * frames_per_stop] }
  claim result[stops] == played[0]
  claim every stop in 0..4 { result[stops + 1 + stop] == other[stop * frames_per_stop] }

  loop_rows(colony) + branch_rows(colony)
}

pub fn draw(colony: Colony, atlas: Atlas) -> Text {
  frame_width = stage.frame_width(colony.timetable.head_count)
  fork = fork_stop(colony.diver)
  main = Column {
    rows: loop_rows(colony),
    corner: Point { x: margin + names_width, y: heading_height + margin },
  }

  branch = Column {
    rows: branch_rows(colony),
    corner: Point { x: main.corner.x + frame_width + margin, y: main.top(fork + 1) },
  }

  width = branch.corner.x + frame_width + names_width + margin
  sea_bed = max(main.bottom(), branch.bottom() + least_sea_depth)
  height = sea_bed + margin

  var body = svg.definitions(frames(colony).map(frame => sheet.scene_of(frame)), atlas)
  sea_corner = Point { x: branch.corner.x, y: branch.bottom() }
  body.add(deep_sea.draw(colony.seed, sea_corner, frame_width, sea_bed - branch.bottom()))
  for column in [main, branch] {
    body.add(column.draw(atlas, frame => [sheet.ledge_in(frame)]))
  }

  // A tick's edge goes under the lines, so that the tick and its line have one edge around both.
  for column in [main, branch] {
    for tick in ticks(colony, column) { body.add(tick.edge()) }
  }

  body.add(bystanders_lines(colony, branch))
  body.add(divers_line(colony, main, branch))
  body.add(loop_lines(colony, main))
  body.add(interchanges(colony, main))
  for column in [main, branch] {
    for tick in ticks(colony, column) { body.add(tick.fill()) }
    body.add(column.draw(atlas, frame => sheet.birds_in(frame)))
  }

  body.add(loop_names(colony, main))
  body.add(branch_names(branch, fork, frame_width))
  body.add(key(colony, Point { x: branch.corner.x, y: main.corner.y }))
  lettering.poster(colony, "A map of who slipped behind whom", width, height, body)
}

// The corners of a bird's line through a column, on the page. It ends at its last station's tick.
fn Column.track(self, bird: Int) -> List<Point> {
  // It passes through that bird's place in every row, at the level of the ice. A swimmer is lower.
  claim every row, frame in @rows {
    result[3 * row] == Point { x: @corner.x + frame.actors[bird].x, y: @top(row) + ice_level }
  }

  claim every at in 1..result.size { network.is_neat(result[at - 1], result[at]) }

  corners = network.track_of(bird, @rows)
  last = corners[corners.size - 1]
  whole = corners + [Point { x: last.x, y: last.y + 10 }]
  whole.map(point => Point { x: @corner.x + point.x, y: @corner.y + point.y })
}

fn loop_lines(colony: Colony, main: Column) -> Html {
  var drawn = List<Html>()
  for bird, penguin in colony.penguins { drawn.push(line(main.track(bird), penguin.route.color())) }
  Html.join(drawn)
}

// On the branch, the lines of all but the diver begin and end on the ice.
fn bystanders_lines(colony: Colony, branch: Column) -> Html {
  var drawn = List<Html>()
  for bird, penguin in colony.penguins {
    if bird != colony.diver {
      drawn.push(hollow_line(branch.track(bird), penguin.route.color()))
    }
  }

  Html.join(drawn)
}

// The diver's line forks off the loop, and runs on into the sea.
fn divers_line(colony: Colony, main: Column, branch: Column) -> Html {
  color = colony.penguins[colony.diver].route.color()
  track = branch.track(colony.diver)
  end = Point { x: track[track.size - 1].x, y: branch.bottom() + terminus_depth }
  course = junction(main, colony.diver, to_x: track[0].x) + track + [end]
  with_terminus(hollow_line(course, color), end, color, sea_top: branch.bottom())
}

// The corners of the link across the page, from the diver's place at the fork to the branch.
fn junction(main: Column, diver: Size, to_x: Int) -> List<Point> {
  fork = fork_stop(diver)
  from_x = main.corner.x + main.rows[fork].actors[diver].x
  (top, bend) = (main.top(fork) + bend_top, slot_pitch / 2)
  [
    Point { x: from_x, y: top },
    Point { x: from_x + bend, y: top + bend },
    Point { x: to_x - bend, y: top + bend },
    Point { x: to_x, y: top + 2 * bend },
  ]
}

// Puts a bar across the end of a line. The halo and the bar's edge go under that line.
fn with_terminus(drawn_line: Html, end: Point, color: Color, sea_top: Int) -> Html {
  (left, top) = (end.x - terminus_length / 2, end.y - line_width / 2)
  bar = Bar { outline: "M{left} {top}h{terminus_length}v{line_width}h-{terminus_length}z", color }
  halo_length = terminus_length + 2 * halo
  """
    <path stroke='{hex(palette.white)}' stroke-width='{line_width + 2 * halo}' d='M{end.x} {sea_top}V{end.y}m-{halo_length / 2} 0h{halo_length}'/>
    {bar.edge()}{drawn_line}
    <path stroke='{hex(color)}' stroke-width='{line_width}' d='M{left} {end.y}h{terminus_length}'/>

    """
}

fn points_text(points: [Point]) -> Text { points.map(point => "{point.x},{point.y}").join(" ") }

fn line(points: [Point], color: Color) -> Html {
  course = points_text(points)
  """
    {edging.line_edge(course, line_width, color)}<polyline class='line' fill='none' stroke='{hex(color)}' stroke-width='{line_width}' stroke-linejoin='round' points='{course}'/>

    """
}

// This is how transit maps draw a limited service.
fn hollow_line(points: [Point], color: Color) -> Html {
  """
    {line(points, color)}<polyline fill='none' stroke='{hex(edging.core_color(color))}' stroke-width='1.3' points='{points_text(points)}'/>

    """
}

// Each bird has a station's tick under it, in every row where it's on the ice.
fn ticks(colony: Colony, column: Column) -> List<Bar> {
  List.filled_by(colony.penguins.size, bird => {
    var outline = ""
    for row, frame in column.rows {
      x = frame.actors[bird].x
      if x > stage.brink_x(colony.timetable.head_count) { continue }
      outline.add("M{column.corner.x + x - 2} {column.top(row) + ice_level + 7}h8v3h-8z")
    }

    Bar { outline, color: colony.penguins[bird].route.color() }
  })
}

// A ring where two lines cross, which says who slipped behind whom when it's pointed at.
fn interchanges(colony: Colony, column: Column) -> Html {
  var drawn = List<Html>()
  for row in 0..column.rows.size - 1 {
    before = column.rows[row]
    for swap in network.swaps(before, column.rows[row + 1]) {
      x = F64(2 * column.corner.x + before.actors[swap.dodger].x + before.actors[swap.passer].x)
        / 2.0
      y = F64(column.top(row) + bend_top) + F64(slot_pitch) / 2.0
      (dodger, passer) = (colony.penguins[swap.dodger], colony.penguins[swap.passer])
      story = "{dodger.name} slips behind {passer.name}"
      drawn.push("<circle class='swap' cx='{x}' cy='{y}' r='5'><title>{story}</title></circle>\n")
    }
  }

  "<g fill='{hex(palette.white)}' stroke='{hex(palette.ink)}' stroke-width='2'>\n{drawn}</g>\n"
}

fn loop_names(colony: Colony, column: Column) -> Html {
  var drawn = List<Html>()
  stops = colony.station_names.size
  for row in 0..=stops {
    (x, y) = (column.corner.x - 6, column.top(row) + ice_level + 7)
    drawn.push(label(colony.station_names[row % stops], x, y, :name, :end))
    note = if row == stops { "and round again" } else { "stop {row + 1}" }
    drawn.push(label(note, x, y + 9, :note, :end))
  }

  Html.join(drawn)
}

fn branch_names(branch: Column, fork: Int, frame_width: Int) -> Html {
  var drawn = List<Html>()
  for row, stop in ending.Stop.all {
    (x, y) = (branch.corner.x + frame_width + 6, branch.top(row) + ice_level + 2)
    drawn.push(label(stop.station, x, y, :name))
    note = match stop {
      :fork => "stop {fork + 1}, but then..."
      :left_behind => "everyone else steps back"
      :in_the_air => "no return tickets"
      :in_the_sea => "terminus"
    }

    drawn.push(label(note, x, y + 9, :note))
  }

  Html.join(drawn)
}

// Who each line is, and what the symbols mean. It fits above the junction, for any head count.
fn key(colony: Colony, corner: Point) -> Html {
  (per_column, column_width, entry_height) = (4, 136, 23)
  var drawn = label("Key to lines", corner.x, corner.y + 6, :name)
  for bird, penguin in colony.penguins {
    x = corner.x + bird / per_column * column_width
    y = corner.y + 24 + bird % per_column * entry_height
    swatch = Bar { outline: "M{x} {y - 5}h16v{line_width}h-16z", color: penguin.route.color() }
    drawn.add(swatch.draw())
    drawn.add(fitted_label("{penguin.name} line", x + 21, y, :name, room: column_width - 26))
    drawn.add(label(penguin.excuse.description, x + 21, y + 9, :note))
  }

  y = corner.y + 27 + min(colony.penguins.size, per_column) * entry_height
  (ink, second_x) = (hex(palette.ink), corner.x + column_width)
  drawn.add("""
    <g fill='{hex(palette.white)}' stroke='{ink}'>
    <circle cx='{corner.x + 8}' cy='{y - 3}' r='5' stroke-width='2'/>
    <path d='M{second_x} {y - 4}h16v3h-16z' stroke-width='1.3'/></g>
    {label("Interchange: two birds swap", corner.x + 21, y, :note)}
    {label("Branch: the other ending", second_x + 21, y, :note)}
    """)
  drawn
}
