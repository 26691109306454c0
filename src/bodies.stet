// The shape of a penguin, and what it has on its head.
import random

// A body's measurements, in pixels.
pub data Build {
  half_width: F64,
  half_height: F64,
  head_radius: F64,
  beak_length: F64,
  headwear: Headwear,
}

pub table Headwear | word: Str {
  bare             | "bare"
  tuft             | "tuft"
  crest            | "crest"
  bobble_hat       | "bobble"
  cap              | "cap"
}

pub fn random_build(headwear: Headwear, edit rng: random.Rng) -> Build {
  Build {
    half_width: F64(rng.between(11, 16)) / 2.0,
    half_height: F64(rng.between(13, 18)) / 2.0,
    head_radius: F64(rng.between(10, 11)) / 2.0,
    beak_length: F64(rng.between(2, 4)),
    headwear,
  }
}
