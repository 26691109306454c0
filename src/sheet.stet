// Pictures as lists of stamps, and sheets of them on an even grid.
//
// Every file is drawn from the same scenes and the same stamps, so they can't disagree.
import ./canvas { Canvas, Point }
import ./colony { Colony }
import ./moves { Move, Phase, poses_per_move }
import ./puppet { sprite_size }

pub data Stamp { bird: Int, move: Move, phase: Phase }

pub data Placement { stamp: Stamp, corner: Point }

// Later placements cover earlier ones.
pub type Scene = List<Placement>

// The pixels of every stamp.
pub type Atlas { canvases: Map<Stamp, Canvas> }

pub fn Atlas.new(colony: Colony) -> Atlas {
  var canvases = Map<Stamp, Canvas>()
  for bird, penguin in colony.penguins {
    for move in Move.all {
      for phase, pose in moves.poses(move, penguin.excuse) {
        canvases[Stamp { bird, move, phase }] = puppet.draw(penguin, pose)
      }
    }
  }

  Atlas { canvases }
}

pub fn Atlas.canvas(self, stamp: Stamp) -> read Canvas {
  @canvases.get(stamp) else panic("the atlas has every stamp of its colony")
}

// The cells are listed row by row, and have no margins or gaps.
pub data Sheet { cell_width: Size, cell_height: Size, columns: Size, cells: List<Scene> }
  where columns > 0 and cells.size % columns == 0

pub fn Sheet.rows(self) -> Int { @cells.size / @columns }

pub fn Sheet.width(self) -> Int { @columns * @cell_width }

pub fn Sheet.height(self) -> Int { @rows() * @cell_height }

pub fn Sheet.corner(self, cell: Int) -> Point {
  Point { x: cell % @columns * @cell_width, y: cell / @columns * @cell_height }
}

// Each scene is drawn on a canvas of its own, so it can't spill into the next cell.
pub fn Sheet.draw(self, atlas: Atlas) -> Canvas {
  var page = Canvas(@width(), @height())
  for index, scene in @cells {
    var cell = Canvas(@cell_width, @cell_height)
    for placement in scene { cell.stamp(atlas.canvas(placement.stamp), placement.corner) }
    page.stamp(cell, @corner(index))
  }

  page
}

// A row for each penguin, with the poses of each of its moves in turn.
pub fn of_moves(colony: Colony) -> Sheet {
  var cells = List<Scene>()
  for bird in 0..colony.penguins.size {
    for move in Move.all {
      for phase in 0..poses_per_move {
        cells.push([Placement { stamp: Stamp { bird, move, phase }, corner: Point { x: 0, y: 0 } }])
      }
    }
  }

  columns = Move.all.size * poses_per_move
  Sheet { cell_width: sprite_size, cell_height: sprite_size, columns, cells }
}
