# Notes

## Open questions
None.

## Rules that must always hold
1. A table's entries are strictly increasing, so the picture never doubles back on itself.
2. The center always maps to the center.
3. Every stored entry returns to its target within tolerance through the old forward formula.
4. The usable radius never extends past a detected fold, in any color.
5. No fold on the panel is missed, even a narrow one.
6. A pixel that falls between two entries is within tolerance too.
7. The headset file is never replaced.
8. Inside the usable radius, the tables only light pixels that are on the panel.
9. Every point of a saved mesh is seen within tolerance, in each color.
10. The mesh never flips, leaves the panel or passes a fold.
11. The mesh fills the usable circle with no gaps or overlaps, but for a sliver at its rim no wider
    than the tolerance. Neither the tolerance nor the circle gives way to `--max-vertices`.
12. A headset file that gives no center gets the summary and files of a lens in the panel's middle.
13. A refused run saves no file and prints no summary, and the mesh never replaces a file of `--out`.

## Other rules
- Every radius is measured from the lens's center. "The panel's edge" is the edge nearest that
  center, and "the panel's corner" is the corner farthest from it.
- The tolerance is measured where the eye sees a pixel, not on the panel.
- A curve counts as folded where 64-bit floats can't tell its slope from zero, even if it rises
  again afterward.
- A color's table ends at its first fold, or else at the panel's corner. So it can cover more than
  the usable radius, and a fold beyond the corner isn't reported. It has an entry at the panel's
  nearest edge, if the curve rises past that.
- The usable radius is the largest view radius that all three colors reach inside the panel's
  nearest edge, and at most 98% of any fold's view radius.
- The printed angle is 2 × atan(usable radius / focal length), to the nearest tenth of a degree.
- Printed radii are rounded down, so that none names a place past a fold.
- The versions are compared only inside the usable radius, and "worst" is the worst of 2,000 even
  steps. The forward formula judges a pixel even if the old inverse put it off the panel.
- An error or a fringe of a million pixels or more, or one that isn't a number, prints as "lost".
- A curve is refused if it overflows at the panel's corner, if its usable radius underflows (below
  2.2e-308), or if the tolerance is under a trillionth of the view radius that its table would
  cover.
- "The mesh needs more than N vertices" is about this program's layout. Another might need fewer.
- The `--out` folder is made before `--mesh`'s path is judged. So a run that's refused for that path
  may leave the folder empty, and FILE may be in a folder that was made on the way to it.
- A symbolic link inside the `--out` folder can't lead out of it, even if `--mesh` names it. That
  exits with 2, as "access is denied".
