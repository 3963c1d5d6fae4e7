// The old C module in legacy/, which old_lens.c connects to this port.
//
// Every radius is in pixels from the lens's center. A *panel radius* says where a pixel is lit, and
// a *view radius* says where the eye sees it through the lens.

pub type Positive = F64 where 0.0 < it <= F64.max_value(), "must be above 0"
pub type Coefficient = F64 where it.is_finite(), "must be finite"

// How the lens bends one color.
pub data Curve {
  focal_length: Positive,
  scale: Positive = 1.0,
  k1: Coefficient = 0.0,
  k2: Coefficient = 0.0,
  k3: Coefficient = 0.0,
}

pub port OldLens {
  forward(curve: Curve, panel_radius: F64) readonly -> F64
    guarded claim if panel_radius == 0.0 { result == 0.0 }

  // Stops after three guesses, so the answer may be far off, negative or not a number.
  inverse(curve: Curve, view_radius: F64) readonly -> F64
}

// A lit pixel, and where it's seen. Only `Ray.through` makes one, so `view` always comes from the
// old forward formula, with `curve`.
pub type Ray {
  pub readonly curve: ProofOnly<Curve>,
  pub readonly panel: F64,
  pub readonly view: F64,
}

pub fn Ray.through(curve: Curve, panel: F64) -> Ray {
  claim identical(result.curve, curve) and identical(result.panel, panel)
  claim last OldLens.forward(asked_curve, asked_panel) returned view
    and identical((asked_curve, asked_panel, view), (curve, panel, result.view))

  Ray { curve: proof_only(curve), panel, view: OldLens.forward(curve, panel) }
}
