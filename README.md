# lenswarp

A headset warps its picture to cancel the bending of its lenses. Given a description of a headset,
`lenswarp` builds the lookup tables for that warp, one for each of red, green and blue, and
recommends how far from the lens's center the picture can be used. It can also save a warp mesh for
a renderer to draw.

It replaces part of the old C module in legacy/, which has the forward lens formula and an inverse
that stops after three guesses. `lenswarp` keeps calling that formula, but inverts it with a
bracketed solver, and shows how the pixel errors and color fringes of the two versions compare.

## Building a headset's tables
### Describe the headset
A headset is described by a JSON file. This one is [headsets/wide.json](headsets/wide.json):

    {
      "width": 2160,
      "height": 2160,
      "focal_length": 1250,
      "red": { "scale": 0.994, "k1": 0.21, "k2": 0.22 },
      "green": { "scale": 1.0, "k1": 0.22, "k2": 0.24 },
      "blue": { "scale": 1.014, "k1": 0.24, "k2": 0.29 }
    }

Every length is in the panel's pixels. `width` and `height` are the size of one eye's panel. You can
add `center_x` and `center_y` to say where the lens sits, rightward and downward from the panel's
top left corner. They default to the panel's middle, and must be inside its border.

Every radius is measured from the lens's center. So the panel's *edge* means the one nearest that
center, and its *corner* the farthest. A *panel radius* is where a pixel is lit, and a *view radius*
is where the eye sees it.

Each color has a `scale` (1 by default) and `k1`, `k2` and `k3` (0 by default), for this formula:

    r = panel radius / focal_length
    view radius = panel radius × scale × (1 + k1 r² + k2 r⁴ + k3 r⁶)

A *fold* is where that curve stops rising, so that it has no inverse.
[headsets/folding.json](headsets/folding.json) describes a lens that folds.

### Run the program
Build it and run it from the project's top folder. The build needs a C compiler, and the program
needs the folder tmp/main.foreign to stay beside it.

    stet build
    tmp/main headsets/wide.json --out tmp/wide

That run prints this summary:

    Usable viewing radius: 1373.4 px (95.4° across), where red meets the panel's edge.
    The old inverse is within 0.05 px up to 544.5 px.

    Color  Entries  Table covers  Fold
    red        168     2738.6 px  none
    green      180     2846.1 px  none
    blue       204     3104.8 px  none

    The worst in each ring, in pixels:
    Out to  old error  new error  old fringe  new fringe
     137.3      0.000      0.037       0.000       0.036
     274.6      0.000      0.032       0.000       0.029
     412.0      0.004      0.027       0.002       0.021
     549.3      0.054      0.036       0.031       0.036
     686.7      0.473      0.037       0.242       0.036
     824.0      2.756      0.013       1.287       0.012
     961.3     11.665      0.014       5.013       0.013
    1098.7     38.021      0.014      14.983       0.013
    1236.0     99.349      0.013      35.370       0.012
    1373.4    214.107      0.013      66.987       0.012

The *usable radius* is the largest view radius that all three colors reach inside the panel's edge,
and is at most 98% of any fold's view radius. A color's table ends at its first fold, or else at the
panel's corner, so it can cover more than the usable radius.

The *error* is how far the worst color is seen from its target, and the *fringe* is how far apart
the colors are seen. Both are measured in the view, and not on the panel. `--tolerance PIXELS` sets
the largest error that the tables and the mesh may have, which is 0.05 by default.

### Use the saved files
`--out FOLDER` makes the folder if it's missing, and saves three files there:

| File | What it holds |
|-|-|
| tables.csv | It has each color's entries, from view radius to panel radius. Interpolate linearly between them. |
| placements.csv | It has the panel radius that each version lights for each color, with the error and the fringe, at 2,001 view radii. |
| maps.svg | For each version, it shows a map of the errors, a map of the fringes, and a test pattern as the eye sees it. |

## Fewer decimals
`--decimals N`, which needs `--out`, rounds each radius in tables.csv to the nearest number with N
digits after the point, from 0 to 9. An exact half rounds up, and no row is dropped or nudged.
Trailing zeros stay, there's no exponent, and with 0 there's no point. The summary, the other files
and the mesh are the same as without it.

    tmp/main headsets/wide.json --out tmp/wide --decimals 3

That saves a tables.csv that begins:

    color,view_radius,panel_radius
    red,0.000,0.000
    red,85.839,86.270

Rounded tables must still be strictly increasing, and within tolerance at and between their entries.
They must also cover the printed usable radius, and light it on the panel and not past a fold. If
they wouldn't, the run exits with 1 and saves nothing:

    lenswarp: --decimals 2 is too few: the blue table would be out of tolerance

Then give more decimals or, for that message, a larger `--tolerance`. At the default tolerance,
wide.json needs 3 decimals and folding.json 2. A table's last row may round up past its fold, by up
to half of its last digit, so keep lookups inside the printed usable radius.

A rounded table that just meets an edge, as the headset file's digits give it, is on the panel.

## The mesh
`--mesh FILE` saves triangles that fill the usable circle, but for a sliver at its rim no wider than
the tolerance. FILE's folder must exist or be the `--out` folder.

    tmp/main headsets/wide.json --mesh tmp/mesh.json

The file has this form:

    {"vertices": [[view_x, view_y, red_x, red_y, green_x, green_y, blue_x, blue_y], …],
     "triangles": [[a, b, c], …]}

A vertex has a view position, measured from the view's center, and the panel position that each
color lights for it, measured from the panel's top left corner. In both, x goes rightward and y
downward. Vertex 0 is the center. A triangle lists three vertices, numbered from 0. Draw it once for
each color, interpolating linearly, and every point of it is seen within tolerance. In the view and
in each color, (bx − ax)(cy − ay) − (by − ay)(cx − ax) is above 0.

`--max-vertices N` is the most that the renderer takes, from 4 to 1000000, and 65536 by default. It
never changes the mesh: one that doesn't fit is refused. The samples need this many:

| Tolerance | wide.json | folding.json |
|-|-:|-:|
| 0.5 | 2,251 | 1,387 |
| 0.05 | 20,443 | 11,803 |

## Exit codes
The program exits with 0 if it succeeds. It exits with 1 if 64-bit floats can't hold a curve or the
mesh to the tolerance, if the mesh needs too many vertices, or if the tables need more decimals. It
exits with 2 for a wrong option, a wrong headset file, a file that can't be read or saved, or any
of the refusals in the next section.

## How files are saved
A run saves up to four files: the three of `--out`, and the mesh. It saves none of them if:
- One can't be saved to, as when it's a folder or a named pipe.
- One is the headset file.
- Two are the same file, by a hard link or a symbolic one, even to a file that doesn't exist yet.
- `--mesh` would replace an ordinary file that isn't empty and doesn't begin like a mesh. A mesh
  begins with `{` and then `"vertices"`, with any JSON white space before either. A link is judged
  by the file that it leads to.

In that last case, unless another refusal applies too, it says:

    lenswarp: --mesh would replace a file that isn't a mesh

Runs that save into the same `--out` folder take turns, however it's spelled. One waits until the
other has saved all its files, its mesh included. A killed run holds up no later one.

Saving has these limits:
- Each file is replaced whole, but one at a time. If a save is interrupted, as by a kill or a full
  disk, new files may be left beside old ones, so run the command again.
- The summary isn't one of the saved files. If the shell sends it to one of them, as in
  `--mesh m.json > m.json`, that file is saved whole and the summary is lost.
- With `--mesh /dev/stdout`, the summary follows the mesh, so the whole output isn't JSON.
- On NFS or SMB, only runs on the same machine are sure to take turns.
- A headset file that's reached through a link that leads out of the `--out` folder is refused, as
  "access is denied". Give the file's own path instead.

## Speed
The largest tables have two million entries and take about 80 seconds to build, where the default
tolerance takes under a tenth of a second. A mesh takes about 0.2 seconds at the default tolerance.
One of a million vertices takes about 4 seconds and 500 MB of memory, and its file is 190 MB.

## What's proved, checked and tested
The proofs start from the headset once it's parsed, and stop at the tables, the usable radius and
the mesh in memory. They hold whatever numbers the C code returns. Here a *fold* is one that the
search detected, and a *lookup* is the program's own interpolation in a table, not your shader's.

**Proved** of the tables, before any rounding by `--decimals`:
- The center maps to the center.
- Each table is built from its own color's curve, and the tolerance that was asked for. Whether it
  meets that tolerance is checked at each entry, and only tested between them.
- Each color's curve is searched for folds, out to the panel's corner. Its table ends at its fold,
  or else at the corner.
- No entry, and no lookup, lights a pixel past its color's fold.
- The usable radius is the largest that keeps to three limits. Every table covers it, it's at most
  98% of each fold's view radius, and it isn't beyond where any color sees the panel's nearest edge,
  unless that color folds first. The color and the reason given for it are the ones that stop it.
- Inside the usable radius, no lookup lights a pixel past the panel's nearest edge. For a curve
  that's level from the edge on, as when it folds a hair past the edge, this is only tested.

**Also proved:**
- The edge is the nearest to the lens's center, and the corner the farthest, apart from rounding.
- A rounded table maps the center to the center, and has one entry for each exact one, in the same
  order.
- A mesh is built for the headset, tables and tolerance of its run, and has no more vertices than
  `--max-vertices`. Its vertex 0 is view (0, 0), lit at the lens's center in every color.
- Nothing is saved until all three tables are built, and the rounded tables and the mesh too if they
  were asked for.
- Before a file is saved, it's checked not to be the headset file, or one that this run has saved.
- Before the first file is saved, every destination has passed a first check that it can be saved
  to, and the mesh's has passed a check of what it holds. For a file with hard links, that first
  check only opens it.
- The `--out` folder is locked before any file is saved, the mesh included.

**Checked on every run,** with a proof that nothing is built without passing:
- Both columns of a table, exact or rounded, are strictly increasing.
- Each entry, exact or rounded, returns to its target within tolerance through the C formula.
- The usable radius is above 0.
- A rounded table covers the usable radius as it's printed. A lookup there isn't past the fold, or
  past an edge by more than a part in 10¹⁵ of the panel's width (or height, at the top and bottom),
  as measured in floats. The exact usable radius, up to 0.1 px further out, may be lit off the panel.
- In each color, every vertex of the mesh is on the panel, and not past the fold.
- No triangle is flipped, in the view or in any color.
- In each color, a bound on the error over each whole triangle is within tolerance.

**Only tested:**
- That the headset file is read correctly, and that the tables and the mesh do get built.
- That the search detects every fold, and in the right place, even where the slope only just reaches
  zero.
- That a lookup follows the straight line between two entries, and that those pixels are within
  tolerance. A rounded table is checked where its error peaks, but finding the peaks is only tested.
- That each radius is rounded correctly, including the printed usable radius at which rounded tables
  are checked.
- That `--decimals` is refused only if the rounded tables would break a rule, which just meeting an
  edge doesn't, and that it changes no file but tables.csv.
- That the bound on a triangle's error is never under what the C formula shows. The mesh's accuracy
  rests on that.
- That the mesh fills the usable circle and stays inside it, with no gaps or overlaps.
- That the checks of the destinations change no file, and give the right answers, such as whether
  two paths lead to the same file.
- That a file of `--out` with hard links gets the rest of its check before any file is saved.
- That the folder's lock keeps other runs out until the last file is saved.
- The C code, the comparison, and all that's printed or saved.

The slope that's searched for folds and peaks (src/slopes.stet) and the bound on a triangle's error
(src/triangles.stet) have their own copies of the formula. So a change to legacy/lens.c has to be
made in both files too, and no proof would notice if it weren't.

`stet prove` checks the proofs, and `stet test --scripts` runs the tests and the scripts in test/.

These scripts check the built program against test/model.py, which has a separate copy of the
formula, and counts folds in exact fractions:

| Script | What it checks |
|-|-|
| test/saved_tables.py | The sample headsets' tables |
| test/random_headsets.py | The folds, tables and usable radius of 180 random headsets, wide and tall, a third of them off center |
| test/grazing_folds.py | Where the tables end, for 180 random curves that only just fold, or nearly do |
| test/rounded_tables.py | Every digit that `--decimals` saves, and each refusal, for the samples, some extreme headsets and 60 random ones |
| test/saved_comparison.py | Each row of placements.csv, each printed error and fringe, and each disc of maps.svg |
| test/saved_meshes.py | Each of the mesh's rules, for the samples and 80 random headsets. In a large mesh, errors are probed in a sample of the triangles |
| test/largest_mesh.sh | The same, for a mesh of 970,000 vertices |
| slow/finest_tolerance.sh | The largest tables |

test/path_spellings.py tries links and other spellings of `--mesh` and `--out` on a real disk, and
test/random_destinations.py puts files, folders, pipes, sockets and links where the four files go.
test/replaced_files.py gives `--mesh` files that begin like a mesh, or nearly do.
test/taking_turns.py pauses or kills one run while another saves into the same folder. All the
scripts run the program through test/program.py, and share the headsets in test/samples.py.
