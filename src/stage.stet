// The ice ledge and the sea, and where on them each slot is.
import ./canvas { Canvas, Color }
import ./moves { Phase }
import ./palette
import ./puppet { baseline, sprite_size }
import ./timetable { HeadCount }

pub const slot_pitch = 27

pub const frame_height = 54
pub const ice_level = baseline

// Where a swimmer floats. The far waves reach a little higher, so that it has water behind it.
pub const sea_level = ice_level + 11
const horizon = sea_level - 4

// Slots carry on past both ends of the queue. There's a spare one on the ice for the last bird to
// step back into, and there are two over the water.
pub const sea_slot = -2

pub type Slot = Int where sea_slot <= it <= 16

// The x of the middle of a penguin in this slot. The sea is on the right.
pub fn slot_x(head_count: HeadCount, slot: Slot) -> Int {
  sprite_size / 2 + (head_count - slot) * slot_pitch
}

pub fn frame_width(head_count: HeadCount) -> Size { slot_x(head_count, sea_slot) + sprite_size / 2 }

// The x at which the ice ends.
pub fn brink_x(head_count: HeadCount) -> Int { slot_x(head_count, 0) + 11 }

// The waves move on a quarter of their length with each phase, so they loop too.
pub fn draw_ledge(head_count: HeadCount, phase: Phase) -> Canvas {
  var ledge = Canvas(frame_width(head_count), frame_height)
  for y in ice_level..frame_height {
    for x in 0..ledge.width {
      inland = brink_x(head_count) - x
      ledge.paint(x, y, ice(inland, y - ice_level) else sea(x + 3 * phase, y - horizon))
    }
  }

  ledge
}

fn ice(inland: Int, depth: Int) -> Color? {
  undercut = depth / 3
  if inland <= undercut { return none }
  snow_depth = [3, 4, 4, 5, 4, 3, 3, 3, 6, 3, 3, 4, 3][inland % 13]
  if depth == 0 or inland == undercut + 1 { return palette.ice_outline }
  if depth <= snow_depth { return palette.white }
  is_crack = (inland + depth / 2) % 23 == 0 and depth > 7
  if is_crack or depth == frame_height - ice_level - 1 { palette.ice_outline } else { palette.ice }
}

fn sea(x: Int, depth: Int) -> Color? {
  surface = if x % 12 < 4 { -1 } else { 0 }
  if depth < surface { return none }
  is_glint = depth == 5 and (x + 5) % 12 < 3
  if depth == surface or is_glint { palette.water } else { palette.deep_water }
}

test "the queue and the spare slot are on the ice, and the sea slot is in the sea" {
  head_count = each(2, 16)
  ledge = draw_ledge(head_count, 0)
  for slot in 0..=head_count {
    expect ledge.pixel(slot_x(head_count, slot), ice_level + 1) == palette.white
  }

  expect ledge.pixel(slot_x(head_count, sea_slot), ice_level + 1) == none
  expect ledge.pixel(slot_x(head_count, sea_slot), sea_level) == palette.deep_water
}

test "each phase moves the sea three pixels, from the last to the first too, and the ice stays put" {
  (head_count, phase) = (each(2, 16), each(0..4))
  (before, after) = (draw_ledge(head_count, phase), draw_ledge(head_count, (phase + 1) % 4))
  expect before != after
  for y in 0..frame_height {
    for x in brink_x(head_count)..before.width - 3 {
      expect after.pixel(x, y) == before.pixel(x + 3, y)
    }

    for x in 0..slot_x(head_count, 0) { expect after.pixel(x, y) == before.pixel(x, y) }
  }
}
