// The C side of old_lens.stet. Fused multiply-adds are off, so every machine rounds alike.
// files: legacy
// cc: -ffp-contract=off -Ilegacy legacy/lens.c
#include "lens.h"
#include "stet.h"

static struct lens_curve to_lens_curve(Curve curve) {
  return (struct lens_curve){
    .focal_length = curve.focal_length,
    .scale = curve.scale,
    .k1 = curve.k1,
    .k2 = curve.k2,
    .k3 = curve.k3,
  };
}

static double old_lens_forward(Curve curve, double panel_radius) {
  struct lens_curve lens = to_lens_curve(curve);
  return lens_forward(&lens, panel_radius);
}

static double old_lens_inverse(Curve curve, double view_radius) {
  struct lens_curve lens = to_lens_curve(curve);
  return lens_inverse(&lens, view_radius);
}
