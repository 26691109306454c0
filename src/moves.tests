import ./bodies { Build, Headwear }
import ./canvas { Canvas }
import ./colony { Penguin }
import /test/cell_border { touches_a_side }

fn penguin_of(excuse: Excuse, headwear: Headwear, is_wide: Bool, is_tall: Bool) -> Penguin {
  build = Build {
    half_width: if is_wide { 8.0 } else { 5.5 },
    half_height: if is_tall { 9.0 } else { 6.5 },
    head_radius: 5.5,
    beak_length: 4.0,
    headwear,
  }

  Penguin { name: "Test", route: :named(:red), excuse, build }
}

fn expect_to_fit(move: Move, excuse: Excuse) {
  headwear = each(Headwear.crest, :bobble_hat, :cap)
  penguin = penguin_of(excuse, headwear, each(false, true), each(false, true))
  for pose in poses(move, excuse) { expect not touches_a_side(puppet.draw(penguin, pose)) }
}

test "every move fits in its cell, for the most extreme builds" {
  expect_to_fit(each(Move.all), :bow)
}

test "every excuse fits in its cell, for the most extreme builds" {
  expect_to_fit(each(Move.excuse, :getaway), each(Excuse.all))
}

fn sprites(move: Move, excuse: Excuse) -> List<Canvas> {
  poses(move, excuse).map(pose => puppet.draw(penguin_of(excuse, :bare, false, false), pose))
}

test "every excuse moves, and looks like no other on the same bird" {
  move = each(Move.excuse, :getaway)
  all_sprites = Excuse.all.map(excuse => sprites(move, excuse))
  for own in all_sprites {
    expect own[0] != own[1] and own[2] != own[3]
    expect all_sprites.count(other => other[0] == own[0]) == 1
  }
}
