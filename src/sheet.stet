// Pictures as lists of stamps, and sheets of them on an even grid.
//
// Every file is drawn from the same scenes and the same stamps, so they can't disagree.
import ./canvas { Canvas, Point }
import ./colony { Colony }
import ./film { Frame }
import ./moves { Move, Phase, poses_per_move }
import ./puppet { baseline, sprite_size }
import ./stage
import ./timetable { HeadCount }

pub type Stamp = sprite(bird: Int, move: Move, phase: Phase) | ledge(waves: Phase)

pub data Placement { stamp: Stamp, corner: Point }

// Later placements cover earlier ones.
pub type Scene = List<Placement>

// The pixels of every stamp, and a hash of them all that tells one colony's from another's.
pub type Atlas { canvases: Map<Stamp, Canvas>, pub readonly fingerprint: Int }

pub fn Atlas.new(colony: Colony) -> Atlas {
  claim has_true_likenesses(result.canvases, colony)

  var canvases = Map<Stamp, Canvas>()
  for bird, penguin in colony.penguins {
    invariant has_true_likenesses(canvases, colony)

    for move in Move.all {
      for phase, pose in moves.poses(move, penguin.excuse) {
        canvases[:sprite(bird, move, phase)] = puppet.draw(penguin, pose)
      }
    }
  }

  for waves in 0..poses_per_move {
    canvases[:ledge(waves)] = stage.draw_ledge(colony.timetable.head_count, waves)
  }

  var hash: u64 = 0
  for _, canvas in canvases { hash = canvas.hash(hash) }
  Atlas { canvases, fingerprint: Int(hash >> 1) }  // An address in SVG can take an Int, but no u64.
}

// Each bird's sprites are drawn from that penguin, acting its own excuse.
spec fn has_true_likenesses(canvases: Map<Stamp, Canvas>, colony: Colony) -> Bool {
  every stamp, canvas in canvases {
    match stamp {
      :sprite(bird, move, phase) => colony.penguins.get(bird) is some(penguin)
        and canvas == puppet.draw(penguin, moves.poses(move, penguin.excuse)[phase])
      :ledge(waves) => canvas == stage.draw_ledge(colony.timetable.head_count, waves)
    }
  }
}

pub fn Atlas.canvas(self, stamp: Stamp) -> read Canvas {
  @canvases.get(stamp) else panic("the atlas has every stamp of its colony")
}

// The cells are listed row by row, and have no margins or gaps.
pub data Sheet { cell_width: Size, cell_height: Size, columns: Size, cells: List<Scene> }
  where columns > 0 and cells.size % columns == 0

pub fn Sheet.rows(self) -> Int { @cells.size / @columns }

pub fn Sheet.width(self) -> Int { @columns * @cell_width }

pub fn Sheet.height(self) -> Int { @rows() * @cell_height }

pub fn Sheet.corner(self, cell: Int) -> Point {
  Point { x: cell % @columns * @cell_width, y: cell / @columns * @cell_height }
}

// Each scene is drawn on a canvas of its own, so it can't spill into the next cell.
pub fn Sheet.draw(self, atlas: Atlas) -> Canvas {
  var page = Canvas(@width(), @height())
  for index, scene in @cells {
    var cell = Canvas(@cell_width, @cell_height)
    for placement in scene { cell.stamp(atlas.canvas(placement.stamp), placement.corner) }
    page.stamp(cell, @corner(index))
  }

  page
}

// A row for each penguin, with the poses of each of its moves in turn.
pub fn of_moves(colony: Colony) -> Sheet {
  var cells = List<Scene>()
  for bird in 0..colony.penguins.size {
    for move in Move.all {
      for phase in 0..poses_per_move {
        cells.push([Placement { stamp: :sprite(bird, move, phase), corner: Point { x: 0, y: 0 } }])
      }
    }
  }

  columns = Move.all.size * poses_per_move
  Sheet { cell_width: sprite_size, cell_height: sprite_size, columns, cells }
}

pub fn of_frames(head_count: HeadCount, frames: [Frame], columns: Size) -> Sheet {
  proved require every frame in frames { film.fits(frame, head_count) }

  // Each cell shows its own frame, and no bird is across the side of it.
  claim result.cells.size == frames.size
  claim every at, scene in result.cells { shows(scene, frames[at]) }
  claim every scene in result.cells {
    every placement in scene[1..] {
      0 <= placement.corner.x <= result.cell_width - sprite_size
        and 0 <= placement.corner.y <= result.cell_height - sprite_size
    }
  }

  Sheet {
    cell_width: stage.frame_width(head_count),
    cell_height: stage.frame_height,
    columns,
    cells: frames.map(frame => scene_of(frame)),
  }
}

pub fn scene_of(frame: Frame) -> Scene {
  claim shows(result, frame)

  [ledge_in(frame)] + birds_in(frame)
}

// The scene is the frame's ledge, with its birds on top.
spec fn shows(scene: [Placement], frame: Frame) -> Bool {
  scene.size > 0
    and scene[0] == Placement { stamp: :ledge(frame.waves), corner: Point { x: 0, y: 0 } }
    and shows_birds(scene[1..], frame)
}

// Every bird is there, and nothing else is.
spec fn shows_birds(scene: [Placement], frame: Frame) -> Bool {
  (every placement in scene { is_in_its_place(placement, frame) })
    and every bird in 0..frame.actors.size { has_bird(scene, bird) }
}

spec fn has_bird(scene: [Placement], bird: Int) -> Bool {
  any placement in scene { placement.stamp is :sprite(shown, _, _) and shown == bird }
}

// It's a bird in the pose that the frame gives it, with its feet where the frame says.
spec fn is_in_its_place(placement: Placement, frame: Frame) -> Bool {
  placement.stamp is :sprite(bird, move, phase)
    and frame.actors.get(bird) is some(actor)
    and (move, phase) == (actor.move, actor.phase)
    and placement.corner.x + sprite_size / 2 == actor.x
    and placement.corner.y + baseline == actor.y
}

pub fn ledge_in(frame: Frame) -> Placement {
  Placement { stamp: :ledge(frame.waves), corner: Point { x: 0, y: 0 } }
}

// A bird that's performing goes over its neighbors.
pub fn birds_in(frame: Frame) -> Scene {
  claim shows_birds(result, frame)

  var scene = List<Placement>()
  for pass, is_performing in [false, true] {
    invariant every placement in scene { is_in_its_place(placement, frame) }
    invariant every other, actor in frame.actors {
      if pass_of(actor) < pass { has_bird(scene, other) }
    }

    for bird, actor in frame.actors {
      if (actor.move is :wait | :waddle) == is_performing { continue }
      corner = Point { x: actor.x - sprite_size / 2, y: actor.y - baseline }
      scene.push(Placement { stamp: :sprite(bird, actor.move, actor.phase), corner })
    }
  }

  scene
}

// Which of the two passes of `birds_in` places this bird.
spec fn pass_of(actor: film.Actor) -> Int {
  if actor.move is :wait | :waddle { 0 } else { 1 }
}
