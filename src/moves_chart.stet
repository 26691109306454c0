// The sheet of every bird's moves, labeled for people. Each move is a short line with four stops.
import markup
import ./canvas { Color }
import ./colony { Colony }
import ./edging { Bar }
import ./lettering { fitted_label, heading_height, label, margin }
import ./moves { Move, poses_per_move }
import ./puppet { baseline, sprite_size }
import ./sheet { Atlas, Scene }
import ./svg

const names_width = 116
const name_room = names_width - 10
const moves_per_row = 4
const move_width = poses_per_move * sprite_size + 10
const move_height = sprite_size + 16
const bird_height = Move.all.size.ceil_div(moves_per_row) * move_height + 16

pub fn draw(colony: Colony, atlas: Atlas) -> Text {
  grid = sheet.of_moves(colony)
  var body = svg.definitions(grid.cells, atlas)
  for bird, penguin in colony.penguins {
    top = heading_height + 10 + bird * bird_height
    color = penguin.route.color()
    body.add(Bar { outline: "M{margin} {top + baseline}h{name_room}v3H{margin}z", color }.draw())
    body.add(fitted_label(penguin.name, margin, top + baseline - 6, :title, name_room))
    body.add(label(penguin.excuse.description, margin, top + baseline + 13, :note))
    for nth, move in Move.all {
      first = bird * grid.columns + nth * poses_per_move
      x = margin + names_width + nth % moves_per_row * move_width
      y = top + nth / moves_per_row * move_height
      body.add(strip(move, grid.cells[first..first + poses_per_move], atlas, color, x, y))
    }
  }

  width = 2 * margin + names_width + moves_per_row * move_width
  height = heading_height + 10 + colony.penguins.size * bird_height
  lettering.poster(colony, "Every bird's moves", width, height, body)
}

fn strip(move: Move, poses: [Scene], atlas: Atlas, color: Color, x: Int, y: Int) -> Html {
  var outline = "M{x} {y + baseline}h{poses.size * sprite_size}v3H{x}z"
  var drawn = label(move.name, x, y + baseline + 13, :note)
  for phase, scene in poses {
    left = x + phase * sprite_size
    outline.add("M{left + sprite_size / 2 - 1} {y + baseline + 3}h3v3h-3z")
    drawn.add(svg.place(scene, atlas, left, y))
  }

  rail = Bar { outline, color }
  "{rail.draw()}{drawn}"
}
