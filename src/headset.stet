// A headset as its JSON file describes it: one eye's panel, and the lens in front of it.
import json { Json }
import vectors { Vec2 }
import ./old_lens { Coefficient, Curve, Positive }

pub type Color = red | green | blue
pub type PixelCount = Int where it >= 1

pub data Headset {
  width: PixelCount,
  height: PixelCount,
  center_x: F64? = none,
  center_y: F64? = none,
  focal_length: Positive,
  red: Distortion,
  green: Distortion,
  blue: Distortion,
}
  where is_inside(center_x, width), "center_x must be above 0 and below the width",
    is_inside(center_y, height), "center_y must be above 0 and below the height"

Headset is Json { null_is_none = false }

fn is_inside(center: F64?, side: PixelCount) -> Bool {
  if center is some(position) { 0.0 < position < F64(side) } else { true }
}

pub data Distortion is Json {
  scale: Positive = 1.0,
  k1: Coefficient = 0.0,
  k2: Coefficient = 0.0,
  k3: Coefficient = 0.0,
}

// An unknown field is refused, since a misspelled coefficient would otherwise count as 0.
pub fn Headset.parse(text: [u8]) -> Headset { json.decode_strict<Headset>(text) }

spec fn Distortion.describes(self, curve: Curve) -> Bool {
  identical((curve.scale, curve.k1, curve.k2, curve.k3), (@scale, @k1, @k2, @k3))
}

pub fn Headset.curve(self, color: Color) -> Curve {
  claim result.focal_length == @focal_length
  claim if color is :red { @red.describes(result) }
  claim if color is :green { @green.describes(result) }
  claim if color is :blue { @blue.describes(result) }

  Distortion { scale, k1, k2, k3 } = match color {
    :red => @red
    :green => @green
    :blue => @blue
  }

  Curve { focal_length: @focal_length, scale, k1, k2, k3 }
}

// Where the lens sits, in pixels from the panel's top left corner.
pub fn Headset.center(self) -> Vec2<F64> {
  claim 0.0 < result.x < F64(@width) and 0.0 < result.y < F64(@height)
  claim if @center_x is some(x) { result.x == x } else { result.x == F64(@width) / 2.0 }
  claim if @center_y is some(y) { result.y == y } else { result.y == F64(@height) / 2.0 }

  Vec2 { x: @center_x else (F64(@width) / 2.0), y: @center_y else (F64(@height) / 2.0) }
}

// The panel radius of the nearest edge.
pub fn Headset.edge_radius(self) -> F64 {
  claim result > 0.0

  // A circle of this radius around the lens's center crosses no edge, and touches one.
  claim {
    Vec2 { x, y } = @center()
    gaps = [x, y, F64(@width) - x, F64(@height) - y]
    (every gap in gaps { result <= gap }) and (any gap in gaps { result == gap })
  }

  Vec2 { x, y } = @center()
  min(min(x, F64(@width) - x), min(y, F64(@height) - y))
}

// A radius may pass an edge by this share of the panel's width or height, and still only meet it.
// That allows for a lookup's rounding, and for the center's, which grows with the panel: in floats,
// 2160 - 2100.3 is 2e-13 under 59.7. Both may also go the other way, so this is well under 1e-15.
const edge_slack = 3.0 * F64.epsilon()

// Returns whether a circle of this radius around the lens's center is on the panel.
pub fn Headset.fits_circle(self, radius: F64) -> Bool {
  claim if radius <= @edge_radius() { result }
  claim if result {
    Vec2 { x, y } = @center()
    (every gap in [x, F64(@width) - x] { radius - gap <= F64(@width) * 1e-15 })
      and (every gap in [y, F64(@height) - y] { radius - gap <= F64(@height) * 1e-15 })
  }

  Vec2 { x, y } = @center()
  (width, height) = (F64(@width), F64(@height))
  radius - min(x, width - x) <= width * edge_slack
    and radius - min(y, height - y) <= height * edge_slack
}

// The panel radius of the farthest corner.
pub fn Headset.corner_radius(self) -> F64 {
  claim result > @edge_radius()

  // Apart from rounding, it's the longest of the four distances.
  claim {
    (left, up) = (@center().x, @center().y)
    (right, down) = (F64(@width) - left, F64(@height) - up)
    squared = max(left * left, right * right) + max(up * up, down * down)
    (result * result).is_near(squared, squared * 1e-14)
  }

  Vec2 { x, y } = @center()
  longest_diagonal(x, F64(@width) - x, y, F64(@height) - y)
}

// The arguments are a point's distances from the four edges.
fn longest_diagonal(left: F64, right: F64, up: F64, down: F64) -> F64 {
  proved require 0.0 <= left <= 1e19 and 0.0 <= right <= 1e19 and (left >= 0.4 or right >= 0.4)
  proved require 0.0 <= up <= 1e19 and 0.0 <= down <= 1e19 and (up >= 0.4 or down >= 0.4)
  claim result > min(min(left, right), min(up, down))
  claim {
    squared = max(left * left, right * right) + max(up * up, down * down)
    (result * result).is_near(squared, squared * 1e-14)
  }

  (width, height) = (max(left, right), max(up, down))
  prove width * width == max(left * left, right * right)
  prove height * height == max(up * up, down * down)
  (width * width + height * height).sqrt()
}
