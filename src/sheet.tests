fn cut_out(page: Canvas, left: Int, top: Int, size: Size) -> Canvas {
  var cell = Canvas(size, size)
  for y in 0..size {
    for x in 0..size { cell.paint(x, y, page.pixel(left + x, top + y)) }
  }

  cell
}

test "cutting the sheet of moves every 40 pixels gives back each sprite whole" {
  colony = Colony(3, 2)
  page = of_moves(colony).draw(Atlas(colony))
  expect (page.width, page.height) == (Move.all.size * 4 * 40, 2 * 40)
  for row, penguin in colony.penguins {
    for column, pose in Move.all.flat_map(move => copy moves.poses(move, penguin.excuse)[..]) {
      expect cut_out(page, column * 40, row * 40, 40) == puppet.draw(penguin, pose)
    }
  }
}
