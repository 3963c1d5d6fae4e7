// These tests run the real main on a simulated machine.
import server/scenarios { CommandResult, read_file, run_command, write_file }

const wide: Str = embed "../headsets/wide.json"
const folding: Str = embed "../headsets/folding.json"

fn with_tool(scene: fn()) {
  scenarios.run(main, autostart: false, files: [("wide", wide), ("folding", folding)], scene)
}

const wide_summary = """
  Usable viewing radius: 1373.4 px (95.4° across), where red meets the panel's edge.
  The old inverse is within 0.05 px up to 544.5 px.

  Color  Entries  Table covers  Fold
  red        168     2738.6 px  none
  green      180     2846.1 px  none
  blue       204     3104.8 px  none

  The worst in each ring, in pixels:
  Out to  old error  new error  old fringe  new fringe
   137.3      0.000      0.037       0.000       0.036
   274.6      0.000      0.032       0.000       0.029
   412.0      0.004      0.027       0.002       0.021
   549.3      0.054      0.036       0.031       0.036
   686.7      0.473      0.037       0.242       0.036
   824.0      2.756      0.013       1.287       0.012
   961.3     11.665      0.014       5.013       0.013
  1098.7     38.021      0.014      14.983       0.013
  1236.0     99.349      0.013      35.370       0.012
  1373.4    214.107      0.013      66.987       0.012

  """

test "the summary of a lens with no fold" with scenarios {
  with_tool(() => {
    expect run_command("wide") == CommandResult { stdout: wide_summary }
  })
}

test "a fold is reported, and limits the radius" with scenarios {
  with_tool(() => {
    summary = run_command("folding --tolerance 0.5").stdout
    expect summary.contains("1099.6 px (98.4° across), just short of the fold in blue.")
    expect summary.contains("1122.1 px  at panel radius 1002.4 px")
    expect summary.contains("within 0.5 px") and summary.contains("lost")
  })
}

test "each failure has its message and its exit code" with scenarios {
  (command, exit_code, message) = each(
    ("absent", 2, `"absent": no such file or folder`),
    ("damaged", 2, `damaged: "red.scale": must be above 0`),
    ("wide -t 0", 2, "--tolerance: must be above 0 (see --help)"),
    ("wide -t 1e-13", 1, "the red curve can't be solved to this tolerance in 64-bit floats"),
  )

  with_tool(() => {
    write_file("damaged", wide.replace("0.994", "-1"))
    expect run_command(command)
      == CommandResult { exit_code: u8(exit_code), stderr: "lenswarp: {message}\n" }
  })
}

test "--out saves the results, and a run that's refused leaves them alone" with scenarios {
  with_tool(() => {
    expect run_command("wide --out results") == CommandResult { stdout: wide_summary }
    tables = read_file("results/tables.csv")
    expect tables?.starts_with("color,view_radius,panel_radius\nred,0,0\n") == true
    expect read_file("results/placements.csv")?.starts_with("version,") == true
    expect read_file("results/maps.svg")?.starts_with("<svg ") == true

    expect run_command("folding --out results -t 1e-13").exit_code == 1
    expect read_file("results/tables.csv") == tables
  })
}

test "a folder that can't be made is reported" with scenarios {
  with_tool(() => {
    outcome = run_command("wide --out wide")
    expect outcome.exit_code == 2 and outcome.stdout == ""
    expect read_file("wide") == wide
  })
}

test "--out never replaces the headset file, but may save beside it" with scenarios {
  names = ["tables.csv", "placements.csv", "maps.svg"]
  taken = each(names)
  with_tool(() => {
    write_file("lens/{taken}", wide)
    outcome = run_command("lens/{taken} --out ./lens/")
    expect read_file("lens/{taken}") == wide
    expect names.count(name => read_file("lens/{name}") is not none) == 1
    expect outcome
      == CommandResult { exit_code: 2, stderr: "lenswarp: --out would replace the headset file\n" }

    write_file("lens/wide.json", wide)
    expect run_command("lens/wide.json --out lens") == CommandResult { stdout: wide_summary }
  })
}

test "a full disk is reported, and leaves each file whole" with scenarios {
  with_tool(() => {
    expect run_command("wide --out before").exit_code == 0
    expect run_command("folding --out after").exit_code == 0
    names = ["tables.csv", "placements.csv", "maps.svg"]
    for name in names {
      write_file("results/{name}", read_file("before/{name}") else panic("it was saved"))
    }

    // That's room for the tables, but not for the placements.
    scenarios.main_host().edit_disk(disk => { disk.free_bytes = 100_000 })
    expect run_command("folding --out results") == CommandResult {
      exit_code: 2,
      stderr: "lenswarp: \"results/placements.csv\": the disk is full\n",
    }

    expect read_file("results/tables.csv") == read_file("after/tables.csv")
    expect read_file("results/placements.csv") == read_file("before/placements.csv")
    expect read_file("results/maps.svg") == read_file("before/maps.svg")
  })
}

fn wide_with(fields: Str) -> Text { wide.replace(`"height"`, fields + `, "height"`) }

const shifted_summary = """
  Usable viewing radius: 1322.6 px (93.2° across), where red meets the panel's edge.
  The old inverse is within 0.05 px up to 544.2 px.

  Color  Entries  Table covers  Fold
  red        186     2884.8 px  none
  green      197     3002.1 px  none
  blue       220     3285.2 px  none

  The worst in each ring, in pixels:
  Out to  old error  new error  old fringe  new fringe
   132.2      0.000      0.033       0.000       0.032
   264.5      0.000      0.037       0.000       0.031
   396.7      0.003      0.024       0.002       0.019
   529.0      0.038      0.034       0.022       0.032
   661.3      0.328      0.036       0.171       0.034
   793.5      1.921      0.037       0.914       0.035
   925.8      8.248      0.012       3.621       0.012
  1058.0     27.467      0.013      11.117       0.011
  1190.3     73.806      0.012      27.247       0.012
  1322.6    164.571      0.012      54.227       0.012

  """

const barrel_summary = """
  Usable viewing radius: 805.2 px (77.7° across), where blue meets the panel's edge.
  The old inverse is within 0.05 px up to 620.4 px.

  Color  Entries  Table covers  Fold
  red         93     1203.3 px  none
  green       99     1157.2 px  none
  blue       101     1067.5 px  at panel radius 1601.2 px

  The worst in each ring, in pixels:
  Out to  old error  new error  old fringe  new fringe
    80.5      0.000      0.019       0.000       0.003
   161.0      0.000      0.032       0.000       0.008
   241.5      0.000      0.037       0.000       0.037
   322.0      0.000      0.021       0.000       0.018
   402.6      0.001      0.028       0.001       0.027
   483.1      0.004      0.036       0.003       0.035
   563.6      0.019      0.036       0.013       0.035
   644.1      0.073      0.021       0.050       0.019
   724.7      0.246      0.021       0.173       0.020
   805.2      0.767      0.029       0.553       0.025

  """

test "the summary of a lens that sits off center" with scenarios {
  with_tool(() => {
    write_file("shifted", wide_with(`"center_x": 1105, "center_y": 1059`))
    expect run_command("shifted") == CommandResult { stdout: shifted_summary }

    barrel = `{"width": 2400, "height": 1800, "focal_length": 1000, "center_x": 999.5, `
      + `"red": {"k1": -0.1}, "green": {"k1": -0.11}, "blue": {"k1": -0.13}}`
    write_file("barrel", barrel)
    expect run_command("barrel") == CommandResult { stdout: barrel_summary }
  })
}

test "a center on the panel's border is refused" with scenarios {
  with_tool(() => {
    write_file("low", wide_with(`"center_y": 2160`))
    expect run_command("low") == CommandResult {
      exit_code: 2,
      stderr: "lenswarp: low: center_y must be above 0 and below the height\n",
    }
  })
}
