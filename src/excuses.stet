// The 16 excuses, and how each is acted.
import random
import ./moves { Poses, walking }
import ./puppet { Extra, Pose }
import ./timetable { HeadCount }

// `word` is how a cast file spells it.
pub table Excuse | word: Str   | description: Str {
  moonwalk       | "moonwalk"  | "moonwalks"
  bow            | "bow"       | "bows the next bird forward"
  feet           | "feet"      | "is absorbed in its feet"
  phone          | "phone"     | "really has to take this call"
  nap            | "nap"       | "sleepwalks, allegedly"
  newspaper      | "newspaper" | "is just finishing the crossword"
  whale          | "whale"     | "says: look, a whale!"
  faint          | "faint"     | "comes over all faint"
  sneeze         | "sneeze"    | "sneezes, with recoil"
  parcel         | "parcel"    | "is only a parcel"
  balloon        | "balloon"   | "gets carried away"
  umbrella       | "umbrella"  | "thinks it looks wet out"
  tea            | "tea"       | "can't swim so soon after tea"
  broom          | "broom"     | "is just tidying up"
  camera         | "camera"    | "backs up to get the view in"
  warm_up        | "warmup"    | "dives, but the wrong way"
}

// The moonwalk, the bow and the feet are cast before any other excuse.
const classic_excuses = 3

pub fn random_excuses(head_count: HeadCount, edit rng: random.Rng) -> List<Excuse> {
  claim result.size == head_count
  claim every b in 0..result.size {
    every a in 0..b { result[a] != result[b] }
  }

  var excuses = rng.sample(Excuse.all[..classic_excuses], head_count)
  excuses.append(rng.sample(Excuse.all[classic_excuses..], head_count - excuses.size))

  // The two samples have no excuse in common, so the shuffle is given no repeats.
  prove every b in 0..excuses.size {
    every a in 0..b { excuses[a] != excuses[b] }
  }

  rng.shuffle(edit excuses)
  excuses
}

// An excuse is acted first on the spot, and then while backing away from the sea.
//
// The map shows an act's first pose, so that's the one that tells the story best.
pub data Routine { act: Poses, getaway: Poses }

pub table routine(excuse: Excuse) -> Routine {
  :moonwalk  => moonwalk()
  :bow       => bow()
  :feet      => feet()
  :phone     => phone()
  :nap       => nap()
  :newspaper => newspaper()
  :whale     => whale()
  :faint     => faint()
  :sneeze    => sneeze()
  :parcel    => parcel()
  :balloon   => balloon()
  :umbrella  => umbrella()
  :tea       => tea()
  :broom     => broom()
  :camera    => camera()
  :warm_up   => warm_up()
}

fn moonwalk() -> Routine {
  notes = [Extra.by_head(:note, -11, 6)]
  cool = Pose { lean: 16, nod: 5, front_flipper: 160, back_flipper: -60, extras: notes }
  point = Pose { lean: -12, front_flipper: 130, extras: [Extra.by_head(:note, -9, 8)] }
  glide = Pose { ..cool, eyes: :shut, extras: notes + [Extra.on_ground(:whoosh, 13, 4)] }
  Routine {
    act: [
      Pose { ..cool, feet: :back_up },
      Pose { ..point, feet: :held_high },
      Pose { faces_sea: false, lift: 1, front_flipper: 90, back_flipper: -90 },
      Pose { ..point, lift: 2, is_beak_open: true },
    ],
    getaway: [
      Pose { ..glide, feet: :back_up },
      Pose { ..glide, feet: :apart, nod: -10 },
      Pose { ..glide, feet: :front_up },
      Pose { ..glide, nod: -10 },
    ],
  }
}

fn bow() -> Routine {
  upright = Pose { faces_sea: false, front_flipper: 80 }
  low = Pose { ..upright, lean: 50, shift: -3, eyes: :shut, back_flipper: -85, front_flipper: 95 }
  half = Pose { ..low, lean: 25, shift: -1 }
  Routine {
    act: [low, half, Pose { ..upright, back_flipper: -100, is_beak_open: true }, half],
    getaway: walking(Pose { ..low, lean: 35 }),
  }
}

fn feet() -> Routine {
  rapt = Pose { lean: 5, nod: 38, back_flipper: -45, extras: [Extra.by_head(:puzzle, 2, 11)] }
  Routine {
    act: [
      Pose { ..rapt, feet: :held_high },
      Pose { ..rapt, feet: :held_out },
      Pose { ..rapt, feet: :apart, lean: 20, eyes: :wide },
      Pose { ..rapt, feet: :back_up, lean: 20, extras: [Extra.by_head(:alarm, 2, 11)] },
    ],
    getaway: walking(Pose { ..rapt, lean: 14 }),
  }
}

fn phone() -> Routine {
  listening = Pose { faces_sea: false, back_flipper: -160, extras: [Extra.by_head(:phone, -5, -1)] }
  bubble = Extra.by_head(:dots, 9, 10)
  talking = Pose { ..listening, is_beak_open: true, extras: listening.extras + [bubble] }
  Routine {
    act: [
      Pose { ..talking, front_flipper: 80 },
      Pose { ..listening, nod: 12, eyes: :shut },
      Pose { ..talking, front_flipper: 120, lean: -6 },
      Pose { ..listening, feet: :front_up },
    ],
    getaway: walking(talking),
  }
}

fn nap() -> Routine {
  (near, far) = (Extra.by_head(:snore, 9, 6), Extra.by_head(:snore, 13, 11))
  asleep = Pose { eyes: :shut, extras: [near, far] }
  Routine {
    act: [
      Pose { ..asleep, nod: 22, squash: 2 },
      Pose { ..asleep, nod: 30, squash: 3, extras: [far] },
      Pose { ..asleep, nod: -15, is_beak_open: true, extras: [] },
      Pose { ..asleep, squash: 1, extras: [near] },
    ],
    getaway: walking(Pose { ..asleep, faces_sea: false, front_flipper: 90, back_flipper: 85 }),
  }
}

fn newspaper() -> Routine {
  reading = Pose { nod: 12, back_flipper: 70, extras: [Extra.by_head(:newspaper, 7, -6)] }
  hiding = Pose { ..reading, squash: 2, extras: [Extra.by_head(:newspaper, 6, -1)] }
  Routine {
    act: [
      reading,
      Pose { ..reading, extras: reading.extras + [Extra.by_head(:puzzle, 9, 8)] },
      Pose { ..reading, nod: 0, eyes: :wide },
      hiding,
    ],
    getaway: walking(hiding),
  }
}

fn whale() -> Routine {
  pointing = Pose {
    front_flipper: 115,
    eyes: :wide,
    is_beak_open: true,
    extras: [Extra.by_head(:whale, 10, 10)],
  }

  Routine {
    act: [
      pointing,
      Pose { ..pointing, lift: 2, back_flipper: -110 },
      Pose { ..pointing, front_flipper: 95, is_beak_open: false },
      Pose { faces_sea: false, back_flipper: -110, squash: 1 },
    ],
    getaway: walking(Pose { faces_sea: false, lean: 25, nod: -25, front_flipper: 100 }),
  }
}

fn faint() -> Routine {
  swoon = Pose { eyes: :shut, front_flipper: 165, extras: [Extra.by_head(:stars, 3, 11)] }
  flat = Pose { ..swoon, lean: -90, shift: 2, front_flipper: 90, back_flipper: 0 }
  Routine {
    act: [
      Pose { ..swoon, lean: -28, shift: 1, feet: :front_up, back_flipper: -60 },
      Pose { ..swoon, lean: -55, shift: 2, feet: :held_out, is_beak_open: true },
      flat,
      Pose { ..flat, eyes: :open, nod: 30, extras: [] },
    ],
    getaway: [flat, Pose { ..flat, feet: :apart, nod: 10 }, flat, Pose { ..flat, eyes: :open }],
  }
}

fn sneeze() -> Routine {
  blast = Pose { eyes: :shut, is_beak_open: true, extras: [Extra.by_head(:puff, 12, -3)] }
  blown = Pose { ..blast, nod: 25, feet: :held_out, front_flipper: 80, back_flipper: 70 }
  Routine {
    act: [
      Pose { ..blast, lean: 15, shift: -2, squash: 2, back_flipper: -90 },
      Pose { back_flipper: 130, squash: 1 },
      Pose { lean: -8, nod: -15, is_beak_open: true },
      Pose { ..blast, lean: -16, nod: -25, front_flipper: 70, back_flipper: -70, extras: [] },
    ],
    getaway: [
      Pose { ..blown, lean: -10, lift: 2 },
      Pose { ..blown, lean: -25, lift: 5 },
      Pose { ..blown, lean: -35, lift: 4 },
      Pose { lean: -10, squash: 3, eyes: :wide, feet: :apart },
    ],
  }
}

fn parcel() -> Routine {
  boxed = Pose { back_flipper: 0, extras: [Extra.on_ground(:parcel, 0, 7)] }
  raised = Pose { ..boxed, faces_sea: false, extras: [Extra.on_ground(:parcel, 0, 9)] }
  Routine {
    act: [
      Pose { ..boxed, lift: 1 },
      Pose { ..boxed, lift: 1, faces_sea: false },
      Pose { ..boxed, lift: -3 },
      Pose { ..boxed, lift: -9 },
    ],
    getaway: walking(raised),
  }
}

fn balloon() -> Routine {
  holding = Pose { front_flipper: 120, nod: -15, extras: [Extra.by_flipper(:balloon, 0, 5)] }
  adrift = Pose { ..holding, lean: -4, feet: :apart, back_flipper: -90, nod: 15 }
  Routine {
    act: [
      Pose { ..holding, lift: 2 },
      Pose { ..holding, lift: 1, feet: :back_up },
      holding,
      Pose { ..holding, lift: 1, eyes: :wide },
    ],
    getaway: [
      Pose { ..adrift, lift: 3 },
      Pose { ..adrift, lift: 5, back_flipper: -130 },
      Pose { ..adrift, lift: 5 },
      Pose { ..adrift, lift: 2, back_flipper: -130 },
    ],
  }
}

fn umbrella() -> Routine {
  dry = Pose { front_flipper: 110, extras: [Extra.by_head(:umbrella, 7, 5)] }
  Routine {
    act: [
      Pose { ..dry, back_flipper: -90, extras: dry.extras + [Extra.by_head(:sweat, -11, 4)] },
      Pose { ..dry, back_flipper: -90, extras: dry.extras + [Extra.by_head(:sweat, -11, -2)] },
      Pose { ..dry, nod: -20, eyes: :wide },
      Pose { ..dry, squash: 2, eyes: :shut },
    ],
    getaway: walking(Pose { ..dry, faces_sea: false }),
  }
}

fn tea() -> Routine {
  cup = Extra.by_flipper(:cup, 0, 3)
  serene = Pose { front_flipper: 75, eyes: :shut, extras: [cup, Extra.by_flipper(:steam, 0, 9)] }
  Routine {
    act: [
      serene,
      Pose { ..serene, eyes: :open, nod: 15, extras: [cup, Extra.by_flipper(:steam, 0, 11)] },
      Pose { ..serene, front_flipper: 115, nod: -10, back_flipper: -80, extras: [cup] },
      Pose { ..serene, nod: -20, is_beak_open: true },
    ],
    getaway: walking(Pose { ..serene, faces_sea: false, nod: -12 }),
  }
}

fn sweeping(reach: Int, lean: Int) -> Pose {
  held = Extra.on_ground(:broom, reach, 7)
  Pose { lean, nod: 15, front_flipper: 70, back_flipper: 70, extras: [held] }
}

fn broom() -> Routine {
  midway = sweeping(9, lean: 10)
  dust = Extra.on_ground(:puff, 15, 10)
  Routine {
    act: [sweeping(11, lean: 14), midway, sweeping(7, lean: 6), midway],
    getaway: walking(Pose { ..midway, extras: midway.extras + [dust] }),
  }
}

fn camera() -> Routine {
  aiming = Pose { front_flipper: 120, back_flipper: 110, extras: [Extra.by_head(:camera, 6, 0)] }
  Routine {
    act: [
      Pose { ..aiming, extras: aiming.extras + [Extra.by_head(:flash, 10, 7)] },
      Pose { nod: 25, back_flipper: 70, extras: [Extra.by_head(:camera, 6, -8)] },
      Pose { ..aiming, lean: -12, feet: :apart },
      Pose { ..aiming, squash: 3, feet: :apart },
    ],
    getaway: walking(Pose { ..aiming, lean: -10 }),
  }
}

// A champion's preparations, and a perfect dive along the ice.
fn warm_up() -> Routine {
  star = Pose { lift: 3, feet: :apart, front_flipper: 130, back_flipper: -130 }
  slide = Pose { faces_sea: false, lean: 90, nod: -55, shift: -1, back_flipper: -50 }
  fast = Pose { ..slide, extras: [Extra.on_ground(:whoosh, -15, 14)] }
  Routine {
    act: [
      star,
      Pose { squash: 3, eyes: :shut },
      Pose { ..star, faces_sea: false },
      Pose { faces_sea: false, lean: 30, squash: 3, back_flipper: -80 },
    ],
    getaway: [Pose { ..slide, lean: 70, lift: 3 }, fast, Pose { ..fast, back_flipper: -80 }, slide],
  }
}
