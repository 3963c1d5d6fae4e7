// Curves and headsets that the tests share.
import ./headset { Distortion, Headset }
import ./old_lens { Curve }

pub const flat = Curve { focal_length: 1000.0 }
pub const pincushion = Curve { focal_length: 1000.0, k1: 0.22, k2: 0.24 }

// It folds at a panel radius of 1,000, which is seen at 2,000 / 3.
pub const folding = Curve { focal_length: 1000.0, k1: -1.0 / 3.0 }

pub type Hundredths = Int where -100 <= it <= 100

// A generated curve of about a real lens's strength. Many of these fold.
pub data Shape { scale: Hundredths, k1: Hundredths, k2: Hundredths, k3: Hundredths }

pub fn Shape.curve(self) -> Curve {
  Curve {
    focal_length: 1000.0,
    scale: 1.0 + F64(@scale) / 200.0,
    k1: F64(@k1) / 100.0,
    k2: F64(@k2) / 100.0,
    k3: F64(@k3) / 100.0,
  }
}

// A headset whose three colors bend alike. Its nearest edge is at 900, and its corner at 1,500.
pub fn headset_of(curve: Curve) -> Headset {
  Curve { focal_length, scale, k1, k2, k3 } = curve
  same = Distortion { scale, k1, k2, k3 }
  Headset { width: 2400, height: 1800, focal_length, red: same, green: same, blue: same }
}

// Each color bends differently, so no two versions, colors or flaws can be mistaken for each other.
pub const fringing = Headset {
  ..headset_of(pincushion),
  red: Distortion { scale: 0.99, k1: 0.2, k2: 0.22 },
  blue: Distortion { scale: 1.02, k1: 0.25, k2: 0.26 },
}
