// Curves and headsets that the tests share.
import ./headset { Distortion, Headset }
import ./lookup { Table }
import ./old_lens { Curve, Positive, Ray }
import ./triples

// The sample headsets' files.
pub const wide_json: Str = embed "../headsets/wide.json"
pub const folding_json: Str = embed "../headsets/folding.json"

pub const flat = Curve { focal_length: 1000.0 }
pub const pincushion = Curve { focal_length: 1000.0, k1: 0.22, k2: 0.24 }

// Its fold is seen at 2,000 / 3.
pub const folds_at_1000 = Curve { focal_length: 1000.0, k1: -1.0 / 3.0 }

// With a focal length of 1,000, this folds at `panel_radius`, which is seen two thirds as far out.
pub fn folding_at(panel_radius: F64) -> Distortion {
  Distortion { k1: -1.0 / (3.0 * (panel_radius / 1000.0).powi(2)) }
}

// Returns a curve that weaves around its chord from 0 to 1,000, and crosses it at these shares of
// the way.
pub fn weaving(first: F64, second: F64) -> Curve {
  (a, b) = (first * first, second * second)
  Curve { ..flat, k1: (a * b + a + b) / 10.0, k2: -(a + b + 1.0) / 10.0, k3: 0.1 }
}

pub fn table_to_1000(curve: Curve, tolerance: Positive = 0.05) -> Table {
  Table.build(curve, Ray.through(curve, 1000.0), tolerance)
}

pub type Hundredths = Int where -100 <= it <= 100

// A generated curve of about a real lens's strength. Many of these fold.
pub data Shape { scale: Hundredths, k1: Hundredths, k2: Hundredths, k3: Hundredths }

pub fn Shape.curve(self) -> Curve {
  Curve {
    focal_length: 1000.0,
    scale: 1.0 + F64(@scale) / 200.0,
    k1: F64(@k1) / 100.0,
    k2: F64(@k2) / 100.0,
    k3: F64(@k3) / 100.0,
  }
}

fn distortion_of(curve: Curve) -> Distortion {
  Curve { scale, k1, k2, k3, .. } = curve
  Distortion { scale, k1, k2, k3 }
}

// A headset whose three colors bend alike. Its nearest edge is at 900, and its corner at 1,500.
pub fn headset_of(curve: Curve) -> Headset {
  (focal_length, same) = (curve.focal_length, distortion_of(curve))
  Headset { width: 2400, height: 1800, focal_length, red: same, green: same, blue: same }
}

// The same panel, with a shape for each of red, green and blue.
pub fn headset_of_shapes(shapes: [Shape; 3]) -> Headset {
  [red, green, blue] = triples.map(shapes, shape => distortion_of(shape.curve()))
  Headset { ..headset_of(flat), red, green, blue }
}

// Each color bends differently, so no two versions, colors or flaws can be mistaken for each other.
pub const fringing = Headset {
  ..headset_of(pincushion),
  red: Distortion { scale: 0.99, k1: 0.2, k2: 0.22 },
  blue: Distortion { scale: 1.02, k1: 0.25, k2: 0.26 },
}
