// Draws a penguin of any build in any pose, from ovals that are worked out for each pixel.
import ./bodies { Build }
import ./canvas { Canvas, Color, Point }
import ./colony { Penguin }
import ./colors
import ./palette
import ./props { Prop }

// A sprite is square. The penguin stands in the middle, with its soles just above the baseline.
pub const sprite_size = 40
pub const baseline = 38

// Angles are in degrees. The sea is to the right, and "forward" is the way that the penguin faces.
pub data Pose {
  faces_sea: Bool = true,
  shift: Int = 0,          // pixels forward
  lift: Int = 0,           // pixels off the ground
  squash: Int = 0,         // pixels shorter
  lean: Int = 0,           // 90 is flat on its belly, and -90 flat on its back
  nod: Int = 0,            // added to the lean, for the head alone
  front_flipper: Int = 5,  // 0 hangs down, 90 points forward and 180 points up
  back_flipper: Int = -20,
  feet: Feet = :together,
  eyes: Eyes = :open,
  is_beak_open: Bool = false,
  extras: List<Extra> = [],
}

// A prop whose center is so many pixels forward and up from its anchor.
pub type Extra { prop: Prop, anchor: Anchor, forward: Int, up: Int }

type Anchor = ground | head | flipper

pub fn Extra.on_ground(prop: Prop, forward: Int, up: Int) -> Extra {
  Extra { prop, anchor: :ground, forward, up }
}

pub fn Extra.by_head(prop: Prop, forward: Int, up: Int) -> Extra {
  Extra { prop, anchor: :head, forward, up }
}

// The anchor is the tip of the front flipper.
pub fn Extra.by_flipper(prop: Prop, forward: Int, up: Int) -> Extra {
  Extra { prop, anchor: :flipper, forward, up }
}

pub table Feet | back_x: Int | back_lift: Int | front_x: Int | front_lift: Int {
  together     | -3          | 0              | 3            | 0
  apart        | -5          | 0              | 5            | 0
  back_up      | -4          | 2              | 2            | 0
  front_up     | -2          | 0              | 5            | 2
  held_out     | -2          | 0              | 7            | 2
  held_high    | -2          | 0              | 8            | 4
}

pub table Eyes | width: Int | height: Int {
  open         | 1          | 2
  shut         | 2          | 1
  wide         | 1          | 3
}

// A position in pixels, forward and up from the ground under the middle of the sprite.
data Spot { x: F64, y: F64 }

// The axes of a part of the body, which is tipped forward by some angle.
data Axes { origin: Spot, sin: F64, cos: F64 }

fn Axes.new(origin: Spot, degrees: Int) -> Axes {
  radians = F64(degrees).to_radians()
  Axes { origin, sin: radians.sin(), cos: radians.cos() }
}

fn Axes.spot(self, forward: F64, up: F64) -> Spot {
  Spot { x: @origin.x + forward * @cos + up * @sin, y: @origin.y - forward * @sin + up * @cos }
}

// The reverse of `spot`.
fn Axes.local(self, spot: Spot) -> Spot {
  (x, y) = (spot.x - @origin.x, spot.y - @origin.y)
  Spot { x: x * @cos - y * @sin, y: x * @sin + y * @cos }
}

fn Spot.is_in_oval(self, x: F64, y: F64, half_width: F64, half_height: F64) -> Bool {
  ((@x - x) / half_width).powi(2) + ((@y - y) / half_height).powi(2) <= 1.0
}

pub fn draw(penguin: Penguin, pose: Pose) -> Canvas {
  build = Build { ..penguin.build, half_height: penguin.build.half_height - F64(pose.squash) / 2.0 }

  body = body_axes(build, pose)
  neck = Axes(body.spot(0.5, build.half_height - 2.0), pose.lean + pose.nod)
  head = Axes(neck.spot(0.0, 3.7), pose.lean + pose.nod)
  shoulders = build.half_height - 4.5
  front_arm = Axes(body.spot(build.half_width - 2.0, shoulders), pose.lean - pose.front_flipper)
  back_arm = Axes(body.spot(3.0 - build.half_width, shoulders), pose.lean - pose.back_flipper)
  route = penguin.route.color()

  var sprite = Canvas(sprite_size, sprite_size)
  fill(edit sprite, front_arm, spot => flipper(spot, palette.ink))
  fill(edit sprite, body, spot => torso(spot, build))
  draw_feet(edit sprite, body, build, pose)
  fill(edit sprite, head, spot => skull(spot, build))
  fill(edit sprite, body, spot => scarf(spot, build, route))
  fill(edit sprite, back_arm, spot => flipper(spot, palette.flipper))
  fill(edit sprite, head, spot => headwear(spot, build, route) else beak(spot, build, pose))
  for forward in [-0.5, 2.5] { draw_eye(edit sprite, head.spot(forward, 1.0), pose.eyes) }
  if not pose.faces_sea { sprite = sprite.mirrored() }

  // Props go on after the mirror, so that a question mark always reads the right way round.
  for extra in pose.extras {
    anchor = match extra.anchor {
      :ground => Spot { x: 0.0, y: 0.0 }
      :head => head.origin
      :flipper => front_arm.spot(0.0, -7.5)
    }

    art = extra.prop.draw(route)
    forward = nearest_pixel(anchor.x) + extra.forward
    x = sprite_size / 2 + if pose.faces_sea { forward } else { -forward }
    y = baseline - nearest_pixel(anchor.y) - extra.up
    sprite.stamp(art, Point { x: x - art.width / 2, y: y - art.height / 2 })
  }

  sprite
}

fn nearest_pixel(distance: F64) -> Int {
  distance.round().to_int() else panic("a penguin is of finite size")
}

// However the body leans, its lowest point rests on the feet.
fn body_axes(build: Build, pose: Pose) -> Axes {
  lean = F64(pose.lean).to_radians()
  depth = (build.half_width * lean.sin()).hypot(build.half_height * lean.cos())
  Axes(Spot { x: F64(pose.shift), y: F64(pose.lift) + depth + lean.cos().abs() }, pose.lean)
}

// Paints each pixel for which `shape`, given the pixel's center on these axes, returns a color.
// The baseline is the ice or the water, which hides whatever is below it.
fn fill(edit sprite: Canvas, axes: Axes, shape: fn(Spot) -> Color?) {
  for y in 0..baseline {
    for x in 0..sprite_size {
      center = Spot { x: F64(x - sprite_size / 2) + 0.5, y: F64(baseline - y) - 0.5 }
      if shape(axes.local(center)) is some(color) { sprite.paint(x, y, color) }
    }
  }
}

fn torso(spot: Spot, build: Build) -> Color? {
  (width, height) = (build.half_width, build.half_height)
  if spot.is_in_oval(1.2, -0.3, width - 2.2, height - 1.2) {
    is_lit = spot.is_in_oval(2.0, 0.8, width - 2.0, height - 1.2)
    return if is_lit { palette.white } else { palette.belly_shade }
  }

  is_back = spot.is_in_oval(0.0, 0.0, width, height) or spot.is_in_oval(0.0, 3.0, 5.0, height - 2.0)
  is_tail = spot.is_in_oval(1.5 - width, 2.2 - height, 3.2, 1.4)
  if is_back or is_tail { palette.plumage } else { none }
}

fn flipper(spot: Spot, color: Color) -> Color? {
  if spot.is_in_oval(0.0, -3.7, 1.6, 4.6) { color } else { none }
}

fn skull(spot: Spot, build: Build) -> Color? {
  radius = build.head_radius
  if spot.is_in_oval(1.2, 0.0, radius - 1.7, radius - 1.9) { return palette.white }
  if spot.is_in_oval(0.0, 0.0, radius + 0.6, radius) { palette.plumage } else { none }
}

fn beak(spot: Spot, build: Build, pose: Pose) -> Color? {
  if not (1.5 <= spot.x <= build.head_radius + build.beak_length) { return none }
  is_upper = -1.1 <= spot.y < 0.1
  is_lower = -2.1 <= spot.y < -1.1 and spot.x <= build.head_radius + build.beak_length - 2.0
  if not pose.is_beak_open {
    return if is_upper or is_lower { palette.beak } else { none }
  }

  gape = (spot.x - 1.5) * 0.4
  if gape - 0.6 <= (spot.y + 0.8).abs() <= gape + 0.7 { palette.beak } else { none }
}

fn scarf(spot: Spot, build: Build, route: Color) -> Color? {
  below_chin = build.half_height - 1.2 - spot.y
  if 0.0 <= below_chin < 3.0 and spot.x.abs() <= build.half_width * 0.4 + 3.4 {
    return if below_chin < 2.0 { route } else { colors.shaded(route) }
  }

  if 3.0 <= below_chin < 8.0 and -1.0 <= spot.x < 2.0 { route } else { none }
}

fn headwear(spot: Spot, build: Build, route: Color) -> Color? {
  crown = build.head_radius
  is_on_crown = spot.y >= crown - 2.2 and spot.is_in_oval(0.0, 0.6, crown + 0.8, crown + 0.8)
  match build.headwear {
    :bare => {}
    :tuft => if spot.is_in_oval(-1.5, crown, 0.8, 3.0) or spot.is_in_oval(0.5, crown, 0.8, 2.0) {
      return palette.plumage
    }
    :crest => if -crown - 2.5 <= spot.x <= 0.0 and (spot.y - 2.6 + spot.x * 0.3).abs() <= 0.9 {
      return route
    }
    :bobble_hat => {
      if is_on_crown { return route }
      if spot.is_in_oval(-0.5, crown + 2.4, 1.8, 1.6) { return colors.shaded(route) }
    }
    :cap => {
      if 0.0 <= spot.x <= crown + 2.5 and crown - 2.2 <= spot.y < crown - 1.1 {
        return colors.shaded(route)
      }

      if is_on_crown { return route }
    }
  }

  none
}

fn draw_feet(edit sprite: Canvas, body: Axes, build: Build, pose: Pose) {
  feet = pose.feet
  for (x, lift, color) in [
    (feet.front_x, feet.front_lift, palette.far_foot),
    (feet.back_x, feet.back_lift, palette.beak),
  ] {
    // The feet stay flat under a bow, but trail behind a dive.
    ankle = if pose.lean.abs() < 60 {
      Axes(Spot { x: F64(pose.shift + x), y: F64(pose.lift + lift) }, -12 * lift)
    } else {
      Axes(body.spot(F64(x) * 0.7, -build.half_height - 1.0), pose.lean + 70)
    }

    fill(edit sprite, ankle, spot => {
      if spot.is_in_oval(0.3, 0.8, 2.7, 1.25) { color } else { none }
    })
  }
}

// An eye is a block that isn't tipped with the head, since at this size that would only smear it.
fn draw_eye(edit sprite: Canvas, center: Spot, eyes: Eyes) {
  (half_width, half_height) = (F64(eyes.width) / 2.0, F64(eyes.height) / 2.0)
  fill(edit sprite, Axes(center, 0), spot => {
    is_eye = -half_width <= spot.x < half_width and -half_height <= spot.y < half_height
    if is_eye { palette.ink } else { none }
  })
}
