# Notes

## Open questions
- Does the summary count as an output that mustn't be lost? Rule 14 covers only the four saved
  files. If the shell sends the summary to one of them, as in `--mesh m.json > m.json`, that file is
  saved whole, and the summary is lost.

## Rules that must always hold
1. A table's entries are strictly increasing, so the picture never doubles back on itself.
2. The center always maps to the center.
3. Every stored entry returns to its target within tolerance through the old forward formula.
4. The usable radius never extends past a detected fold, in any color. Rounded tables are judged at
   the usable radius as it's printed, and their last row may round up past its fold.
5. No fold on the panel is missed, even a narrow one.
6. A pixel that falls between two entries is within tolerance too.
7. The headset file is never replaced. `--mesh` never replaces any headset's calibration, whether or
   not this run reads it.
8. Inside the usable radius, the tables only light pixels that are on the panel. Rounded tables are
   judged at the usable radius as it's printed, and their last row may round up past its fold or the
   panel's corner.
9. Every point of a saved mesh is seen within tolerance, in each color.
10. The mesh never flips, leaves the panel or passes a fold.
11. The mesh fills the usable circle with no gaps or overlaps, but for a sliver at its rim no wider
    than the tolerance. Neither the tolerance nor the circle gives way to `--max-vertices`.
12. A headset file that gives no center gets the summary and files of a lens in the panel's middle.
13. A refused run saves no file and prints no summary.
14. A run that succeeds never loses one of its saved files to another, and runs that share an `--out`
    folder never interleave their files.
15. Rounded tables aren't refused for just meeting the panel's edge, whichever edge it is.

## Other rules
- Every radius is measured from the lens's center. "The panel's edge" is the edge nearest that
  center, and "the panel's corner" is the corner farthest from it.
- The tolerance is measured where the eye sees a pixel, not on the panel.
- A curve counts as folded where 64-bit floats can't tell its slope from zero, even if it rises
  again afterward.
- A color's table ends at its first fold, or else at the panel's corner. So it can cover more than
  the usable radius, and a fold beyond the corner isn't reported. It has an entry at the panel's
  nearest edge, if the curve rises past that.
- The usable radius is the largest view radius that all three colors reach inside the panel's
  nearest edge, and at most 98% of any fold's view radius.
- The printed angle is 2 × atan(usable radius / focal length), to the nearest tenth of a degree.
- Printed radii are rounded down, so that none names a place past a fold.
- The versions are compared only inside the usable radius, and "worst" is the worst of 2,000 even
  steps. The forward formula judges a pixel even if the old inverse put it off the panel.
- An error or a fringe of a million pixels or more, or one that isn't a number, prints as "lost".
- A curve is refused if it overflows at the panel's corner, if its usable radius underflows (below
  2.2e-308), or if the tolerance is under a trillionth of the view radius that its table would
  cover.
- "The mesh needs more than N vertices" is about this program's layout. Another might need fewer.
- The `--out` folder is made before `--mesh`'s path is judged. So a run that's refused for that path
  may leave the folder empty, and FILE may be in a folder that was made on the way to it.
- A file that the user may not replace is refused before any is saved, just as a folder is.
- A destination that can't be saved to is reported ahead of "two files of --out are the same file",
  and that ahead of "--mesh would replace a file that isn't a mesh".
- `--mesh` refuses a file whose contents it may not read, as "access is denied".
- `--mesh` only adds to /dev/stdout, /dev/stderr, /dev/fd/1 and /dev/fd/2, so under those names it
  doesn't judge the file that they're redirected to.
- A run waits for its turn for as long as it takes, and says so on standard error after 10 seconds.
  It needs permission to read the `--out` folder. A run with no `--out` takes no turn.
- A symbolic link inside the `--out` folder can't lead out of it, even if `--mesh` names it. That
  exits with 2, as "access is denied".
- `--decimals N`, from 0 to 9, needs `--out`, and changes the contents of no file but tables.csv.
  Each radius there is the nearest number with N decimals, and no row is dropped or nudged.
- A half rounds up if the 64-bit float is exactly a half, as 609.375 is. The float for 999.55 is a
  little under that, so with one decimal it's 999.5.
- Rounded tables are judged as they read back into 64-bit floats. The run is refused, with exit code
  1, if a column stops increasing, if an entry or a pixel between two is out of tolerance, or if the
  printed usable radius is past a table's end, or is lit past the panel's edge or a fold. Rows
  outside the usable radius count too.
- A rounded table that passes an edge by up to about 7e-16 of the panel's width (or height) counts as
  meeting it.
- The gap to the right or bottom edge is worked out in floats for the summary and the rows. So
  a lens and its mirror image may differ in a last digit, as 59.7 and 59.6 do.
