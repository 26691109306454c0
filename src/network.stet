// The map's geometry. It's read off the frames themselves, which are stacked in rows down the page.
import ./canvas { Point }
import ./film { Frame }
import ./stage { frame_height, ice_level, slot_pitch }

// Between two frames there's just room for a line to cross one slot diagonally.
pub const bend_top = frame_height + 5
pub const row_pitch = bend_top + slot_pitch + 2

// Returns the corners of the line through a bird whose x in each row is given.
pub fn track(xs: [Int]) -> List<Point> {
  require xs.size > 0
  require every row in 1..xs.size { -slot_pitch <= xs[row] - xs[row - 1] <= slot_pitch }

  // It passes through the bird's place in every row, at the level of the ice.
  claim result.size == 3 * xs.size - 2
  claim every row, x in xs {
    result[3 * row] == Point { x, y: row * row_pitch + ice_level }
  }

  claim every at in 1..result.size { is_neat(result[at - 1], result[at]) }

  List.filled_by(3 * xs.size - 2, at => corner(xs, at / 3, at % 3))
}

// Each row has three corners: the bird's feet, and the top and the bottom of the bend below it.
fn corner(xs: [Int], row: Int, nth: Int) -> Point {
  top = row * row_pitch
  match nth {
    0 => Point { x: xs[row], y: top + ice_level }
    1 => Point { x: xs[row], y: top + bend_top }
    else => Point { x: xs[row + 1], y: top + bend_top + (xs[row + 1] - xs[row]).abs() }
  }
}

// A line runs straight down the page, or down at 45 degrees.
pub spec fn is_neat(from: Point, to: Point) -> Bool {
  to.y >= from.y and (to.x == from.x or (to.x - from.x).abs() == to.y - from.y)
}

pub fn track_of(bird: Int, rows: [Frame]) -> List<Point> {
  track(rows.map(frame => frame.actors[bird].x))
}

// The dodger slips behind the other bird.
pub data Swap { dodger: Int, passer: Int }

pub fn swaps(before: Frame, after: Frame) -> List<Swap> {
  require before.actors.size == after.actors.size

  // Every pair of birds that have changed order is listed, and no other.
  claim every swap in result { has_slipped_behind(before, after, swap.dodger, swap.passer) }
  claim every dodger in 0..before.actors.size {
    every passer in 0..before.actors.size {
      if has_slipped_behind(before, after, dodger, passer) { result.has(Swap { dodger, passer }) }
    }
  }

  var found = List<Swap>()
  for dodger in 0..before.actors.size {
    for passer in 0..before.actors.size {
      was_ahead = before.actors[dodger].x > before.actors[passer].x
      if was_ahead and after.actors[dodger].x < after.actors[passer].x {
        found.push(Swap { dodger, passer })
      }
    }
  }

  found
}

spec fn has_slipped_behind(before: Frame, after: Frame, a: Int, b: Int) -> Bool {
  0 <= a < min(before.actors.size, after.actors.size)
    and 0 <= b < min(before.actors.size, after.actors.size)
    and before.actors[b].x < before.actors[a].x
    and after.actors[a].x < after.actors[b].x
}

test "a line drops from the feet, and bends in the gap between two frames" {
  expect track([20, 47]).map(point => (point.x, point.y))
    == [(20, 38), (20, 59), (47, 86), (47, 126)]
}
