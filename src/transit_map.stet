// The group sheet: the frames at each stop run down the page, joined by a line for each bird.
import markup
import ./canvas { Point }
import ./colony { Colony }
import ./film { Frame }
import ./lettering { heading_height, label, margin }
import ./network { bend_top, row_pitch }
import ./palette
import ./sheet { Atlas }
import ./stage { frame_height, ice_level, slot_pitch }
import ./svg { hex }

const names_width = 96

// Frames, one below another. The corner is the first one's top left.
data Column { rows: List<Frame>, corner: Point }

fn Column.top(self, row: Int) -> Int { @corner.y + row * row_pitch }

fn Column.bottom(self) -> Int { @top(@rows.size - 1) + frame_height }

// The first frame comes again at the end, so that the swaps which close the loop are shown too.
fn loop_rows(colony: Colony) -> List<Frame> {
  stops = colony.timetable.stops.size
  List.filled_by(stops + 1, row => film.frame(colony.timetable, row % stops, 0))
}

pub fn draw(colony: Colony, atlas: Atlas) -> Text {
  corner = Point { x: margin + names_width, y: heading_height + margin }
  main = Column { rows: loop_rows(colony), corner }
  width = main.corner.x + stage.frame_width(colony.timetable.head_count) + margin

  var body = svg.definitions(main.rows.map(frame => sheet.scene_of(frame)), atlas)
  body.add(ledges(main))
  body.add(lines(colony, main))
  body.add(interchanges(colony, main))
  body.add(birds(main))
  body.add(loop_names(colony, main))
  lettering.poster("A map of who slipped behind whom", width, main.bottom() + margin, body)
}

fn ledges(column: Column) -> Html {
  var drawn = List<Html>()
  for row, frame in column.rows {
    drawn.push(svg.place([sheet.ledge_in(frame)], column.corner.x, column.top(row)))
  }

  Html.join(drawn)
}

fn birds(column: Column) -> Html {
  var drawn = List<Html>()
  for row, frame in column.rows {
    drawn.push(svg.place(sheet.birds_in(frame), column.corner.x, column.top(row)))
  }

  Html.join(drawn)
}

fn points_text(points: [Point], origin: Point) -> Text {
  points.map(point => "{origin.x + point.x},{origin.y + point.y}").join(" ")
}

// Each bird's line, with a station's tick on the ice under it in each frame.
fn lines(colony: Colony, column: Column) -> Html {
  var drawn = List<Html>()
  for bird, penguin in colony.penguins {
    color = hex(penguin.route.color)
    points = points_text(network.track_of(bird, column.rows), column.corner)
    var ticks = ""
    for row, frame in column.rows {
      actor = frame.actors[bird]
      if actor.x > stage.brink_x(colony.timetable.head_count) { continue }
      ticks.add("M{column.corner.x + actor.x - 2} {column.top(row) + ice_level}h4v7h4v3h-8z")
    }

    drawn.push("<polyline class='line' stroke='{color}' points='{points}'/>\n")
    drawn.push("<path fill='{color}' d='{ticks}'/>\n")
  }

  "<g fill='none' stroke-width='4' stroke-linejoin='round'>\n{drawn}</g>\n"
}

// A ring where two lines cross, which says who slipped behind whom when it's pointed at.
fn interchanges(colony: Colony, column: Column) -> Html {
  var drawn = List<Html>()
  for row in 0..column.rows.size - 1 {
    before = column.rows[row]
    for swap in network.swaps(before, column.rows[row + 1]) {
      x = F64(2 * column.corner.x + before.actors[swap.dodger].x + before.actors[swap.passer].x)
        / 2.0
      y = F64(column.top(row) + bend_top) + F64(slot_pitch) / 2.0
      (dodger, passer) = (colony.penguins[swap.dodger], colony.penguins[swap.passer])
      story = "{dodger.name} slips behind {passer.name}"
      drawn.push("<circle class='swap' cx='{x}' cy='{y}' r='5'><title>{story}</title></circle>\n")
    }
  }

  "<g fill='{hex(palette.white)}' stroke='{hex(palette.ink)}' stroke-width='2'>\n{drawn}</g>\n"
}

fn loop_names(colony: Colony, column: Column) -> Html {
  var drawn = List<Html>()
  stops = colony.station_names.size
  for row in 0..=stops {
    (x, y) = (column.corner.x - 6, column.top(row) + ice_level + 7)
    drawn.push(label(colony.station_names[row % stops], x, y, :name, :end))
    note = if row == stops { "and round again" } else { "stop {row + 1}" }
    drawn.push(label(note, x, y + 9, :note, :end))
  }

  Html.join(drawn)
}
