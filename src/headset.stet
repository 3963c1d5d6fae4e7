// A headset as its JSON file describes it: one eye's panel, and the lens that's centered on it.
import json { Json }
import ./old_lens { Coefficient, Curve, Positive }

pub type Color = red | green | blue
pub type PixelCount = Int where it >= 1

pub data Headset is Json {
  width: PixelCount,
  height: PixelCount,
  focal_length: Positive,
  red: Distortion,
  green: Distortion,
  blue: Distortion,
}

pub data Distortion is Json {
  scale: Positive = 1.0,
  k1: Coefficient = 0.0,
  k2: Coefficient = 0.0,
  k3: Coefficient = 0.0,
}

// An unknown field is refused, since a misspelled coefficient would otherwise count as 0.
pub fn Headset.parse(text: [u8]) -> Headset { json.decode_strict<Headset>(text) }

spec fn Distortion.describes(self, curve: Curve) -> Bool {
  identical((curve.scale, curve.k1, curve.k2, curve.k3), (@scale, @k1, @k2, @k3))
}

pub fn Headset.curve(self, color: Color) -> Curve {
  claim result.focal_length == @focal_length
  claim if color is :red { @red.describes(result) }
  claim if color is :green { @green.describes(result) }
  claim if color is :blue { @blue.describes(result) }

  Distortion { scale, k1, k2, k3 } = match color {
    :red => @red
    :green => @green
    :blue => @blue
  }

  Curve { focal_length: @focal_length, scale, k1, k2, k3 }
}

// The panel radius of the nearest edge.
pub fn Headset.edge_radius(self) -> F64 { F64(min(@width, @height)) / 2.0 }

pub fn Headset.corner_radius(self) -> F64 { F64(@width).hypot(F64(@height)) / 2.0 }
