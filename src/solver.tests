import ./old_lens { OldLens }
import ./samples { folds_at_1000, pincushion }

fn solve_within_1000(curve: Curve, target: F64, precision: F64) -> Ray? {
  solve(curve, target, Ray.through(curve, 0.0), Ray.through(curve, 1000.0), precision)
}

test "it finds the pixel that the old inverse misses" {
  // 800 × (1 + 0.22 × 0.64 + 0.24 × 0.4096)
  target = 991.2832
  expect solve_within_1000(pincushion, target, 1e-9) is some(ray) and ray.panel.is_near(800.0, 1e-9)
  expect not OldLens.inverse(pincushion, target).is_near(800.0, 10.0)
}

test "it doesn't crawl beside a fold" {
  target = 999.0 * (1.0 - 0.998001 / 3.0)
  expect solve_within_1000(folds_at_1000, target, 1e-9) is some(ray)
    and ray.panel.is_near(999.0, 1e-6)
  expect OldLens.forward.calls.size <= 50
}

test "a target that the curve never reaches has no answer" {
  expect solve_within_1000(folds_at_1000, each(-1.0, 700.0, F64.nan()), 1e-9) is none
}
