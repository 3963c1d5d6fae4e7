// A headset as its JSON file describes it: one eye's panel, and the lens in front of it.
import json { Json }
import vectors { Vec2 }
import ./old_lens { Coefficient, Curve, Positive }

pub type Color = red | green | blue
pub type PixelCount = Int where it >= 1

pub data Headset {
  width: PixelCount,
  height: PixelCount,
  center_x: F64? = none,
  center_y: F64? = none,
  focal_length: Positive,
  red: Distortion,
  green: Distortion,
  blue: Distortion,
}
  where is_inside(center_x, width), "center_x must be above 0 and below the width",
    is_inside(center_y, height), "center_y must be above 0 and below the height"

Headset is Json { null_is_none = false }

fn is_inside(center: F64?, side: PixelCount) -> Bool {
  if center is some(position) { 0.0 < position < F64(side) } else { true }
}

pub data Distortion is Json {
  scale: Positive = 1.0,
  k1: Coefficient = 0.0,
  k2: Coefficient = 0.0,
  k3: Coefficient = 0.0,
}

// An unknown field is refused, since a misspelled coefficient would otherwise count as 0.
pub fn Headset.parse(text: [u8]) -> Headset { json.decode_strict<Headset>(text) }

spec fn Distortion.describes(self, curve: Curve) -> Bool {
  identical((curve.scale, curve.k1, curve.k2, curve.k3), (@scale, @k1, @k2, @k3))
}

pub fn Headset.curve(self, color: Color) -> Curve {
  claim result.focal_length == @focal_length
  claim if color is :red { @red.describes(result) }
  claim if color is :green { @green.describes(result) }
  claim if color is :blue { @blue.describes(result) }

  Distortion { scale, k1, k2, k3 } = match color {
    :red => @red
    :green => @green
    :blue => @blue
  }

  Curve { focal_length: @focal_length, scale, k1, k2, k3 }
}

// Where the lens sits, in pixels from the panel's top left corner.
pub fn Headset.center(self) -> Vec2<F64> {
  claim 0.0 < result.x < F64(@width) and 0.0 < result.y < F64(@height)

  Vec2 { x: @center_x else (F64(@width) / 2.0), y: @center_y else (F64(@height) / 2.0) }
}

// The panel radius of the nearest edge.
pub fn Headset.edge_radius(self) -> F64 {
  // A circle of this radius around the lens's center crosses no edge, and touches one.
  claim {
    Vec2 { x, y } = @center()
    gaps = [x, y, F64(@width) - x, F64(@height) - y]
    (every gap in gaps { result <= gap }) and (any gap in gaps { result == gap })
  }

  Vec2 { x, y } = @center()
  min(min(x, F64(@width) - x), min(y, F64(@height) - y))
}

// The panel radius of the farthest corner.
pub fn Headset.corner_radius(self) -> F64 {
  claim result > @edge_radius()

  // Apart from rounding, it's half the panel plus the lens's shift, both across and down.
  claim {
    (half_width, half_height) = (F64(@width) / 2.0, F64(@height) / 2.0)
    squared = (half_width + (@center().x - half_width).abs()).powi(2)
      + (half_height + (@center().y - half_height).abs()).powi(2)
    (result * result).is_near(squared, squared * 1e-14)
  }

  Vec2 { x, y } = @center()
  (across, down) = (max(x, F64(@width) - x), max(y, F64(@height) - y))
  (across * across + down * down).sqrt()
}
