# lenswarp

A headset warps its picture to cancel the bending of its lenses. The old C module in legacy/ has the
forward lens formula, and an inverse that stops after three guesses. `lenswarp` keeps calling that
formula, and replaces the inverse with a bracketed solver and an adaptive lookup table for each of
red, green and blue. It detects folds, maps the pixel errors and color fringes of both versions, and
recommends the usable viewing radius.

## Running it
It needs a C compiler to build, and the folder tmp/main.foreign beside it to run.

    stet build
    tmp/main headsets/wide.json
    tmp/main headsets/folding.json --tolerance 0.01 --out tmp/folding

The first run prints:

    Usable viewing radius: 1373.4 px (95.4° across), where red meets the panel's edge.
    The old inverse is within 0.05 px up to 544.5 px.

    Color  Entries  Table covers  Fold
    red        168     2738.6 px  none
    green      180     2846.1 px  none
    blue       204     3104.8 px  none

    The worst in each ring, in pixels:
    Out to  old error  new error  old fringe  new fringe
     137.3      0.000      0.037       0.000       0.036
     274.6      0.000      0.032       0.000       0.029
     412.0      0.004      0.027       0.002       0.021
     549.3      0.054      0.036       0.031       0.036
     686.7      0.473      0.037       0.242       0.036
     824.0      2.756      0.013       1.287       0.012
     961.3     11.665      0.014       5.013       0.013
    1098.7     38.021      0.014      14.983       0.013
    1236.0     99.349      0.013      35.370       0.012
    1373.4    214.107      0.013      66.987       0.012

Everything is in pixels. A *panel radius* is where a pixel is lit, and a *view radius* is where the
eye sees it. The *error* is how far the worst color is seen from its target, and the *fringe* is how
far apart the colors are seen. A *fold* is where the lens curve stops rising, so that it has no
inverse. `--tolerance` is the largest error that the tables may have, 0.05 by default.

`--out FOLDER` saves three files:

| File | What it holds |
|-|-|
| tables.csv | Each color's entries, from view radius to panel radius. Interpolate linearly between them. |
| placements.csv | The panel radius that each version lights for each color, with the error and the fringe, at 2,001 view radii |
| maps.svg | For each version, a map of the errors, a map of the fringes, and a test pattern as the eye sees it |

It exits with 1 if 64-bit floats can't solve a curve to the tolerance, and with 2 for a wrong
option, a wrong headset file, a file that can't be read or saved, or an `--out` that would replace
the headset file.

## The headset file
See [headsets/wide.json](headsets/wide.json). `width` and `height` are one eye's panel, and
`focal_length` is in the panel's pixels. `center_x` and `center_y` say where the lens sits, in pixels
rightward and downward from the panel's top left corner. They default to the panel's middle, and
must be inside its border. Every radius is measured from there, so the panel's *edge* is the one
nearest that center, and its *corner* the farthest.

Each color has a `scale` (1 by default) and `k1`, `k2` and `k3` (0 by default), for this formula:

    r = panel radius / focal_length
    view radius = panel radius × scale × (1 + k1 r² + k2 r⁴ + k3 r⁶)

## What's proved, checked and tested
**Proved,** for every run that builds its tables, whatever numbers the C code returns:
- The center maps to the center.
- Each table is solved on its own color's curve from the headset, to the tolerance that was asked
  for.
- Each color's own curve is searched for folds, out to the panel's corner. Its table ends at the
  fold that the search reports, or else at the corner. The search itself is only tested.
- No entry, and no lookup, lights a pixel past its color's detected fold.
- The usable radius never extends past a detected fold, and all three tables cover it.
- The usable radius is at most 98% of each detected fold's view radius. Nor is it beyond where any
  color sees the panel's nearest edge, unless that color folds first.
- No larger radius keeps to those limits, and the color and obstacle that come with it are the ones
  that stop it.
- Inside the usable radius, no lookup lights a pixel past the panel's nearest edge. This leaves out
  a curve that's level from the edge to its table's end, as when it folds a hair past the edge. Such
  folds are only tested.

It's also proved that nothing is saved until all three tables are built, and that each file is
checked not to be the headset file before it's saved.

**Checked on every run,** with a proof that no entry gets into a table without passing:
- Both columns of a table are strictly increasing.
- The C forward formula's answer for each entry, with that color's curve, is within tolerance of the
  entry's target.

The C formula is also checked to see the center at the center, and the usable radius to be above 0.

The proofs start from the headset once it's parsed, and stop at the tables and the radius in memory.

**Only tested:**
- That the headset file is read correctly, and that the tables do get built.
- That the search detects every fold, and in the right place, even where the slope only just reaches
  zero.
- That the pixels between entries are within tolerance.
- The C code, the comparison, and all that's printed or saved.

These scripts check the built program against test/model.py, which has a separate copy of the
formula, and counts folds in exact fractions:

| Script | What it checks |
|-|-|
| test/saved_tables.py | The sample headsets' tables |
| test/random_headsets.py | The folds, tables and usable radius of 180 random headsets, wide and tall, a third of them off center |
| test/grazing_folds.py | Where the tables end, for 180 random curves that only just fold, or nearly do |
| test/saved_comparison.py | Each row of placements.csv, each printed error and fringe, and each disc of maps.svg |
| slow/finest_tolerance.sh | The largest tables |

The largest tables have two million entries and take about 80 seconds to build, where the default
tolerance takes under a tenth of a second.
