// A headset as its JSON file describes it: one eye's panel, and the lens that's centered on it.
import json { Json }
import ./old_lens { Coefficient, Curve, Positive }

pub type Color = red | green | blue
pub type PixelCount = Int where it >= 1

pub data Headset is Json {
  width: PixelCount,
  height: PixelCount,
  focal_length: Positive,
  red: Distortion,
  green: Distortion,
  blue: Distortion,
}

pub data Distortion is Json {
  scale: Positive = 1.0,
  k1: Coefficient = 0.0,
  k2: Coefficient = 0.0,
  k3: Coefficient = 0.0,
}

// An unknown field is refused, since a misspelled coefficient would otherwise count as 0.
pub fn Headset.parse(text: [u8]) -> Headset { json.decode_strict<Headset>(text) }

spec fn Distortion.describes(self, curve: Curve) -> Bool {
  identical((curve.scale, curve.k1, curve.k2, curve.k3), (@scale, @k1, @k2, @k3))
}

pub fn Headset.curve(self, color: Color) -> Curve {
  claim result.focal_length == @focal_length
  claim if color is :red { @red.describes(result) }
  claim if color is :green { @green.describes(result) }
  claim if color is :blue { @blue.describes(result) }

  Distortion { scale, k1, k2, k3 } = match color {
    :red => @red
    :green => @green
    :blue => @blue
  }

  Curve { focal_length: @focal_length, scale, k1, k2, k3 }
}

// The panel radius of the nearest edge.
pub fn Headset.edge_radius(self) -> F64 {
  // A circle of this radius fits on the panel both ways, and touches two of its edges.
  claim result <= F64(@width) / 2.0 and result <= F64(@height) / 2.0
  claim result == F64(@width) / 2.0 or result == F64(@height) / 2.0

  F64(min(@width, @height)) / 2.0
}

pub fn Headset.corner_radius(self) -> F64 {
  claim result > @edge_radius()

  // It's half the diagonal, apart from rounding.
  claim {
    squared = (F64(@width) / 2.0).powi(2) + (F64(@height) / 2.0).powi(2)
    (result * result).is_near(squared, squared * 1e-14)
  }

  (width, height) = (F64(@width), F64(@height))
  (width * width + height * height).sqrt() / 2.0
}
