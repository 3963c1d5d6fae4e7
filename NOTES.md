# Notes

## Rules that must always hold
1. A table's entries are strictly increasing, so the picture never doubles back on itself.
2. The center always maps to the center.
3. Every stored entry, and every pixel that falls between two entries, returns to its target within
   tolerance through the old forward formula.
4. No fold on the panel is missed, even a narrow one.
5. The usable radius never extends past a detected fold, in any color.
6. Inside the usable radius, the tables only light pixels that are on the panel.
7. Rounded tables are judged as they read back into 64-bit floats, and are refused just if they
   break one of these:
   - Every row keeps rules 1 to 3, even outside the usable radius.
   - They cover the usable radius as it's printed, and keep rules 5 and 6 out to that radius. Their
     last row may round up past its fold or the panel's corner.

   A table that just meets an edge is on the panel, whichever edge it is. Passing it by up to about
   7e-16 of the panel's width (or height) counts as meeting it.
8. Every point of a saved mesh is seen within tolerance, in each color.
9. The mesh never flips, leaves the panel or passes a fold.
10. The mesh fills the usable circle with no gaps or overlaps, but for a sliver at its rim no wider
    than the tolerance. Neither the tolerance nor the circle gives way to `--max-vertices`.
11. The headset file is never replaced. `--mesh` never replaces any headset's calibration, whether
    or not this run reads it.
12. A refused run saves no file and prints no summary.
13. A run that succeeds never loses one of its four saved files to another, and runs that share an
    `--out` folder never interleave their files.

## Other rules
### Curves and tables
- A curve counts as folded where 64-bit floats can't tell its slope from zero, even if it rises
  again afterward. A fold beyond the panel's corner isn't reported.
- A table has an entry at the panel's nearest edge, if its curve rises past that.
- A curve is refused if it overflows at the panel's corner, if its usable radius underflows (below
  2.2e-308), or if the tolerance is under a trillionth of the view radius that its table would
  cover.
- For `--decimals`, a half is exact only if the 64-bit float is, as 609.375 is. The float for 999.55
  is a little under that, so with one decimal it's 999.5.
- The gap to the right or bottom edge is worked out in floats for the summary and the rows. So a
  lens and its mirror image may differ in a last digit, as 59.7 and 59.6 do.
- "The mesh needs more than N vertices" is about this program's layout. Another might need fewer.

### The summary
- The printed angle is 2 × atan(usable radius / focal length), to the nearest tenth of a degree.
- Printed radii are rounded down, so that none names a place past a fold.
- The versions are compared only inside the usable radius, and "worst" is the worst of 2,000 even
  steps. The forward formula judges a pixel even if the old inverse put it off the panel.
- An error or a fringe of a million pixels or more, or one that isn't a number, prints as "lost".

### Saving
- The `--out` folder is made before `--mesh`'s path is judged. So a run that's refused for that path
  may leave the folder empty, and FILE may be in a folder that was made on the way to it.
- A destination that can't be saved to is reported ahead of "two files of --out are the same file",
  and that ahead of "--mesh would replace a file that isn't a mesh".
- A file that the user may not replace is refused before any is saved, just as a folder is.
- `--mesh` refuses a file whose contents it may not read, as "access is denied".
- A symbolic link inside the `--out` folder can't lead out of it, even if `--mesh` names it. That
  exits with 2, as "access is denied".
- `--mesh` only adds to /dev/stdout, /dev/stderr, /dev/fd/1 and /dev/fd/2, so under those names it
  doesn't judge the file that they're redirected to.
- A run waits for its turn for as long as it takes, and says so on standard error after 10 seconds.
  It needs permission to read the `--out` folder. A run with no `--out` takes no turn.
