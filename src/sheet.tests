import crc { crc32 }
import ./colors { NamedColor, Route }
import ./ending

fn cut_out(page: Canvas, left: Int, top: Int, size: Size) -> Canvas {
  var cell = Canvas(size, size)
  for y in 0..size {
    for x in 0..size { cell.paint(x, y, page.pixel(left + x, top + y)) }
  }

  cell
}

test "cutting the sheet of moves every 40 pixels gives back each sprite whole" {
  colony = Colony(3, 2)
  page = of_moves(colony).draw(Atlas(colony))
  expect (page.width, page.height) == (Move.all.size * 4 * 40, 2 * 40)
  for row, penguin in colony.penguins {
    for column, pose in Move.all.flat_map(move => copy moves.poses(move, penguin.excuse)[..]) {
      expect cut_out(page, column * 40, row * 40, 40) == puppet.draw(penguin, pose)
    }
  }
}

fn routes_worn(sprite: Canvas) -> List<Route> {
  var colors = Set<u32>()
  for y in 0..sprite.height {
    for x in 0..sprite.width {
      if sprite.pixel(x, y) is some(color) { colors.add(color) }
    }
  }

  NamedColor.all.filter(named => colors.has(named.color)).map(named => Route.named(named))
}

test "in every pose, each of 16 birds wears its own color and nobody else's" {
  set_time_limit(120s)
  colony = Colony(42, 16)
  atlas = Atlas(colony)
  for bird, penguin in colony.penguins {
    for move in Move.all {
      for phase in 0..poses_per_move {
        expect routes_worn(atlas.canvas(:sprite(bird, move, phase))) == [penguin.route]
      }
    }
  }
}

// Only an eye can tell that the bird who "can't swim so soon after tea" is holding a cup. If you
// redraw a sprite on purpose, look over moves.svg for this colony before you update the checksum.
test "the sprites of all 16 excuses are the ones that were looked over" {
  set_time_limit(120s)
  colony = Colony(42, 16)
  expect crc32(0, of_moves(colony).draw(Atlas(colony)).ppm(0xe4f2f7)) == 0x22e5925f
}

test "each frame has every bird once, and wholly inside it" (seed: u64, head_count: HeadCount) {
  timetable = Colony(seed, head_count).timetable
  endings = List.filled_by(head_count, diver => ending.frames(timetable, diver))
  grid = of_frames(head_count, film.main_loop(timetable) + endings.flat_map(frames => frames), 12)
  expect grid.rows() == 3 * head_count + 4 * head_count
  for scene in grid.cells {
    var birds = List<Int>()
    for placement in scene {
      :sprite(bird, _, _) = placement.stamp else continue
      birds.push(bird)
      expect 0 <= placement.corner.x <= grid.cell_width - sprite_size
      expect 0 <= placement.corner.y <= grid.cell_height - sprite_size
    }

    expect birds.sorted() == List.filled_by(head_count, bird => bird)
  }
}
