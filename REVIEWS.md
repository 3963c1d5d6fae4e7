# Reviews

## 2027-01-08, at abdfa37
**No bug found.**

### What was tried
All of it was on the built program.
- About 1,400 headsets, at tolerances from 0.01 to 1000, with their tables, meshes and rounded tables
  checked by the model in test/. They had straight, strong and nearly level curves, folds right at
  the edge or the corner, and fractional centers. The program differed from the model only as
  NOTES.md and README.md allow: a slope within rounding of zero counts as a fold, and a rounded
  table may pass the edge by a part in 10¹⁵.
- About 2,800 folds a hair past the edge, which the proof about the edge leaves out. No placement
  was off the panel or out of tolerance.
- About 1,300 headsets with numbers from 5e-324 to 1.7e308. None panicked. Ten were stopped after 30
  seconds, and none of those was like a real headset.
- Odd values of `--decimals` and `--tolerance`, a mesh that just fits `--max-vertices` and one that
  just doesn't, and the largest mesh.
- Headset files that were cut short, doubled, nested or piped in, or had repeated or misspelled
  fields.
- Hard, dangling and looping links, odd folder names, two runs at once, and runs killed partway.

### For the owner to decide
Each of these fits the written rules, but could hurt a user.

1. **Should a rounded table's last row stay inside its fold?** With
   `headsets/folding.json --out o --decimals 2`, green ends at panel radius 1033.90, and its fold is
   at 1033.896. tables.csv doesn't give the usable radius, so a shader that uses the whole table
   lights that point.
2. **Is the printed usable radius enough for rounded tables?** NOTES.md asks this too. The mesh and
   placements.csv go out to the exact radius. Give wide.json a `center_x` of 1049.25, and run it with
   `-t 2 --out o --decimals 1`: red lights the exact radius 0.04 px off the panel. At the default
   tolerance with 3 decimals, the worst of 60 centers was 0.0002 px.
3. **Should a linked headset file be readable inside the `--out` folder?** If lens.json is a link to
   ../wide.json, `lens.json --out results` works, but `lens.json --out .` exits with 2 as "access is
   denied". So does a file in a linked folder. The ticket accepts that for links that lead out, but
   may have meant only the files that are saved. The message tells the user to edit package.stet.
4. **Should the files of `--out` be checked before any is saved?** If placements.csv is a link to
   tables.csv, the run exits with 0, and tables.csv holds the placements. If maps.svg is a folder,
   it exits with 2, after saving the mesh and both CSV files.
5. **Should two runs into one folder take turns?** In one of 20 tries with both samples at once, the
   folder was left with one headset's mesh and the other's tables, and neither run warned of it.
   README.md mentions such a mix only after an interrupted save.
6. **Should a lens near the right or bottom edge round as its mirror image does?** Take wide.json
   with just `"k1": 0.2` for each color, and `-t 1 --out o --decimals 1`. A `center_x` of 59.7 is
   saved, but 2100.3 is refused as "would light the usable radius off the panel". Both light radius
   59.7, just at the edge, but in floats 2160 − 2100.3 is 2e-13 less than that.

## 2027-01-08, at eba7aba
**No bug found.** The code is the same as in the review above, so this one looked elsewhere.

### What was tried
All of it was on the built program. The generated headsets had real panel sizes and short
coefficients, including nearly straight lenses and ones that bend first one way and then the other.
- The comparison, which the scripts check only for the two samples. For 500 headsets, the printed
  rings, placements.csv and the discs of maps.svg agreed with the model in test/. The picture was
  read as XML, and not looked at.
- Refusals, for 5,300 meshes at tolerances from 0.05 to 50. None was refused for its floats, and six
  strong lenses needed more than 65,536 vertices. About 300 meshes were checked by the model, and
  none of their triangles flipped once the vertices were 32-bit floats.
- 1,500 runs with 3 to 9 decimals. Sixteen were refused, all as out of tolerance with 3 or 4.
- Swapping red with blue, swapping the axes, and doubling every length, for 150 headsets. The tables
  changed exactly as they should.
- The samples' tables as 32-bit floats, as a shader holds them. They keep to a tolerance of 0.001,
  but not to 0.0001.
- The largest tables (slow/finest_tolerance.sh passes), and 366,000 entries with `--decimals 9`.
- About 120 command lines, with options in other orders and forms, paths with `..`, `/./` or bytes
  that aren't UTF-8, pipes and devices, closed or full output, a save that fails partway, and
  headset files with a BOM or CRLF.
- One core, a busy machine, 16 runs at once, signals, a 70-second pause, and a headset file that was
  replaced during the run.

### For the owner to decide
These are in addition to the six above, which are still open.

7. **Should `--mesh` replace another headset's file?** In a folder with just the two samples,
   `--mesh *.json` forgets the mesh's name, and means `--mesh folding.json wide.json`. It exits with
   0, and folding.json's calibration is replaced by a mesh. Rule 7 guards only the file that's read.
8. **Should rows outside the usable radius get `--decimals` refused?**
   `headsets/wide.json --out o --decimals 2` is refused as out of tolerance. But inside the usable
   radius, 1373.4 px, the rounded tables' worst error is 0.039 px. They first pass 0.05 px at about
   2,550 px, far outside where README.md says to keep lookups.
9. **Should the mesh be able to go down a pipe?** `--mesh /dev/stdout` exits with 0, but the summary
   follows the mesh, so what comes out isn't JSON. A named pipe, or `--mesh >(gzip > m.gz)`, exits
   with 2.

One more is unlikely to meet a user. Under `ulimit -f 500`, even a run that saves nothing panics at
its first call of the C code, and blames "too many open files". Under `ulimit -f 1000` it works.

The owner has since settled cases 1 to 9. NOTES.md and README.md give the rules.
