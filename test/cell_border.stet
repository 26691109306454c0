// A check that src/moves.tests and every_build.stet share.
import /src/canvas { Canvas }
import /src/puppet { sprite_size }

// A penguin that touches the side of its cell has probably lost something over it.
pub fn touches_a_side(sprite: Canvas) -> Bool {
  last = sprite_size - 1
  for at in 0..sprite_size {
    for (x, y) in [(at, 0), (at, last), (0, at), (last, at)] {
      if sprite.pixel(x, y) is not none { return true }
    }
  }

  false
}
