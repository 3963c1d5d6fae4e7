# Notes

## Open questions
- SPEC.md gives no lens formula. The C module uses the usual radial polynomial, with a scale and
  three coefficients for each color, and a lens that is centered on its panel.
- SPEC.md gives no tolerance. It is 0.05 pixels unless the user sets another, and it is measured
  where the eye sees the pixel, not on the panel.

## Rules that must always hold
1. A table's entries are strictly increasing, so the picture never doubles back on itself.
2. The center always maps to the center.
3. Every stored entry returns to its target within tolerance through the old forward formula.
4. The usable radius never extends past a detected fold, in any color.
5. No fold on the panel is missed, even a narrow one.
6. A pixel that falls between two entries is within tolerance too.
