// Each penguin's moves. A move is four poses long.
import ./excuses { Excuse }
import ./puppet { Extra, Pose }

pub const poses_per_move = 4

pub type Phase = Int where 0 <= it < poses_per_move
pub type Poses = [Pose; poses_per_move]

// These are in the order of the sheet's columns.
pub type Move = wait | waddle | excuse | getaway | peek | startle | dive | swim

pub fn poses(move: Move, excuse: Excuse) -> Poses {
  match move {
    :wait => [Pose {}, Pose { squash: 1 }, Pose { eyes: :shut }, Pose { feet: :front_up }]
    :waddle => walking(Pose { front_flipper: 35, back_flipper: -45 })
    :excuse => excuses.routine(excuse).act
    :getaway => excuses.routine(excuse).getaway
    :peek => peek()
    :startle => startle()
    :dive => dive()
    :swim => swim()
  }
}

// Keeps a pose above the waist, while the feet take two steps.
pub fn walking(pose: Pose) -> Poses {
  [
    Pose { ..pose, feet: :front_up, lean: pose.lean - 5 },
    Pose { ..pose, feet: :apart, squash: 1 },
    Pose { ..pose, feet: :back_up, lean: pose.lean + 5 },
    Pose { ..pose, squash: 1 },
  ]
}

// One look at the water is enough.
fn peek() -> Poses {
  gulp = Pose { lean: -10, eyes: :wide, extras: [Extra.by_head(:sweat, -9, 3)] }
  [
    Pose { lean: 22, nod: 15, back_flipper: -50, eyes: :wide, extras: gulp.extras },
    Pose { lean: 35, nod: 20, shift: -2, back_flipper: -60, feet: :back_up },
    Pose { ..gulp, is_beak_open: true, front_flipper: 110, back_flipper: -110, lift: 1 },
    Pose { ..gulp, shift: -1, squash: 2 },
  ]
}

fn startle() -> Poses {
  alarmed = Pose { eyes: :wide, is_beak_open: true, extras: [Extra.by_head(:alarm, -10, 5)] }
  [
    Pose { faces_sea: false, eyes: :wide, extras: [Extra.by_head(:puzzle, 11, 6)] },
    Pose { ..alarmed, faces_sea: false, lift: 3, front_flipper: 130, back_flipper: -130 },
    Pose { ..alarmed, lean: 15, feet: :back_up, front_flipper: 150, back_flipper: -60 },
    Pose { ..alarmed, lean: 28, feet: :back_up, front_flipper: 70, back_flipper: -150 },
  ]
}

fn dive() -> Poses {
  [
    Pose { lean: 30, squash: 3, eyes: :shut, back_flipper: -80 },
    Pose { lean: 70, nod: -30, lift: 6, shift: -3, eyes: :wide, back_flipper: -70 },
    Pose { lean: 135, nod: -35, lift: 11, shift: -2, eyes: :shut, back_flipper: -50 },
    Pose { lean: 170, lift: -5, extras: [Extra.on_ground(:splash, 0, 3)] },
  ]
}

// It turns out that the first one in gets the fish.
fn swim() -> Poses {
  afloat = Pose {
    faces_sea: false,
    lift: -5,
    extras: [Extra.on_ground(:ripple, 0, 1), Extra.by_head(:fish, 10, -2)],
  }

  [
    Pose { ..afloat, back_flipper: -140 },
    Pose { ..afloat, back_flipper: -110, lift: -6 },
    Pose { ..afloat, back_flipper: -140, lift: -7, eyes: :shut },
    Pose { ..afloat, back_flipper: -110, lift: -6, eyes: :shut },
  ]
}
