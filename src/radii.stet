// How a radius is printed, which is to a tenth of a pixel.

// Drops the digits after the tenths, since rounding up could name a radius that's past a fold.
pub fn radius_text(radius: F64) -> Text {
  digits = radius.without_exponent()
  (whole, fraction) = digits.cut('.')
  "{whole}.{(fraction else "0").first_bytes(1)}"
}

// Returns the radius as a reader of the summary knows it.
pub fn printed_radius(radius: F64) -> F64 {
  radius_text(radius).to_float() else panic("a printed radius is finite")
}

expect [0.0, 99.99, 1080.0].map(radius_text) == ["0.0", "99.9", "1080.0"]
expect printed_radius(1373.49) == 1373.4
