import ./colony { Colony }

fn rows_with(sprite: Canvas, color: Color) -> List<Int> {
  List.filled_by(sprite_size, y => y).filter(y => {
    List.filled_by(sprite_size, x => sprite.pixel(x, y)).has(color)
  })
}

test "a standing penguin has its feet on the baseline, and wears its color" (seed: u64) {
  penguin = Colony(seed, 2).penguins[0]
  sprite = draw(penguin, Pose {})
  expect rows_with(sprite, palette.beak).last() == baseline - 1
  expect rows_with(sprite, penguin.route.color()).size >= 7
}

test "a penguin that turns around is its own mirror image" (seed: u64) {
  penguin = Colony(seed, 2).penguins[0]
  expect draw(penguin, Pose { faces_sea: false }) == draw(penguin, Pose {}).mirrored()
  expect draw(penguin, Pose { faces_sea: false }) != draw(penguin, Pose {})
}
