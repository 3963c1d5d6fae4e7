// These tests run the real main on a simulated machine.
import server/scenarios { CommandResult, read_file, run_command, write_file }
import ./samples { folding_json, wide_json }

fn with_tool(scene: fn()) {
  scenarios.run(
    main,
    autostart: false,
    files: [("wide", wide_json), ("folding", folding_json)],
    scene,
  )
}

const wide_summary = """
  Usable viewing radius: 1373.4 px (95.4° across), where red meets the panel's edge.
  The old inverse is within 0.05 px up to 544.5 px.

  Color  Entries  Table covers  Fold
  red        168     2738.6 px  none
  green      180     2846.1 px  none
  blue       204     3104.8 px  none

  The worst in each ring, in pixels:
  Out to  old error  new error  old fringe  new fringe
   137.3      0.000      0.037       0.000       0.036
   274.6      0.000      0.032       0.000       0.029
   412.0      0.004      0.027       0.002       0.021
   549.3      0.054      0.036       0.031       0.036
   686.7      0.473      0.037       0.242       0.036
   824.0      2.756      0.013       1.287       0.012
   961.3     11.665      0.014       5.013       0.013
  1098.7     38.021      0.014      14.983       0.013
  1236.0     99.349      0.013      35.370       0.012
  1373.4    214.107      0.013      66.987       0.012

  """

test "the summary of a lens with no fold" with scenarios {
  with_tool(() => {
    expect run_command("wide") == CommandResult { stdout: wide_summary }
  })
}

test "a fold is reported, and limits the radius" with scenarios {
  with_tool(() => {
    summary = run_command("folding --tolerance 0.5").stdout
    expect summary.contains("1099.6 px (98.4° across), just short of the fold in blue.")
    expect summary.contains("1122.1 px  at panel radius 1002.4 px")
    expect summary.contains("within 0.5 px") and summary.contains("lost")
  })
}

test "each failure has its message and its exit code" with scenarios {
  (command, exit_code, message) = each(
    ("absent", 2, `"absent": no such file or folder`),
    ("damaged", 2, `damaged: "red.scale": must be above 0`),
    ("wide -t 0", 2, "--tolerance: must be above 0 (see --help)"),
    ("wide -t 1e-13", 1, "the red curve can't be solved to this tolerance in 64-bit floats"),
  )

  with_tool(() => {
    write_file("damaged", wide_json.replace("0.994", "-1"))
    expect run_command(command)
      == CommandResult { exit_code: u8(exit_code), stderr: "lenswarp: {message}\n" }
  })
}

test "--out saves the results, and a run that's refused leaves them alone" with scenarios {
  with_tool(() => {
    expect run_command("wide --out results") == CommandResult { stdout: wide_summary }
    tables = read_file("results/tables.csv")
    expect tables?.starts_with("color,view_radius,panel_radius\nred,0,0\n") == true
    expect read_file("results/placements.csv")?.starts_with("version,") == true
    expect read_file("results/maps.svg")?.starts_with("<svg ") == true

    expect run_command("folding --out results -t 1e-13").exit_code == 1
    expect read_file("results/tables.csv") == tables
  })
}

test "a folder that can't be made is reported" with scenarios {
  with_tool(() => {
    outcome = run_command("wide --out wide")
    expect outcome.exit_code == 2 and outcome.stdout == ""
    expect read_file("wide") == wide_json
  })
}

test "--out never replaces the headset file, but may save beside it" with scenarios {
  names = ["tables.csv", "placements.csv", "maps.svg"]
  taken = each(names)
  with_tool(() => {
    write_file("lens/{taken}", wide_json)
    outcome = run_command("lens/{taken} --out ./lens/")
    expect read_file("lens/{taken}") == wide_json
    expect names.count(name => read_file("lens/{name}") is not none) == 1
    expect outcome
      == CommandResult { exit_code: 2, stderr: "lenswarp: --out would replace the headset file\n" }

    write_file("lens/wide.json", wide_json)
    expect run_command("lens/wide.json --out lens") == CommandResult { stdout: wide_summary }
  })
}

test "a full disk is reported, and leaves each file whole" with scenarios {
  with_tool(() => {
    expect run_command("wide --out before").exit_code == 0
    expect run_command("folding --out after").exit_code == 0
    names = ["tables.csv", "placements.csv", "maps.svg"]
    for name in names {
      write_file("results/{name}", read_file("before/{name}") else panic("it was saved"))
    }

    // That's room for the tables, but not for the placements.
    scenarios.main_host().edit_disk(disk => { disk.free_bytes = 100_000 })
    expect run_command("folding --out results") == CommandResult {
      exit_code: 2,
      stderr: "lenswarp: \"results/placements.csv\": the disk is full\n",
    }

    expect read_file("results/tables.csv") == read_file("after/tables.csv")
    expect read_file("results/placements.csv") == read_file("before/placements.csv")
    expect read_file("results/maps.svg") == read_file("before/maps.svg")
  })
}

fn wide_with(fields: Str) -> Text { wide_json.replace(`"height"`, fields + `, "height"`) }

const shifted_summary = """
  Usable viewing radius: 1322.6 px (93.2° across), where red meets the panel's edge.
  The old inverse is within 0.05 px up to 544.2 px.

  Color  Entries  Table covers  Fold
  red        186     2884.8 px  none
  green      197     3002.1 px  none
  blue       220     3285.2 px  none

  The worst in each ring, in pixels:
  Out to  old error  new error  old fringe  new fringe
   132.2      0.000      0.033       0.000       0.032
   264.5      0.000      0.037       0.000       0.031
   396.7      0.003      0.024       0.002       0.019
   529.0      0.038      0.034       0.022       0.032
   661.3      0.328      0.036       0.171       0.034
   793.5      1.921      0.037       0.914       0.035
   925.8      8.248      0.012       3.621       0.012
  1058.0     27.467      0.013      11.117       0.011
  1190.3     73.806      0.012      27.247       0.012
  1322.6    164.571      0.012      54.227       0.012

  """

const barrel_summary = """
  Usable viewing radius: 805.2 px (77.7° across), where blue meets the panel's edge.
  The old inverse is within 0.05 px up to 620.4 px.

  Color  Entries  Table covers  Fold
  red         93     1203.3 px  none
  green       99     1157.2 px  none
  blue       101     1067.5 px  at panel radius 1601.2 px

  The worst in each ring, in pixels:
  Out to  old error  new error  old fringe  new fringe
    80.5      0.000      0.019       0.000       0.003
   161.0      0.000      0.032       0.000       0.008
   241.5      0.000      0.037       0.000       0.037
   322.0      0.000      0.021       0.000       0.018
   402.6      0.001      0.028       0.001       0.027
   483.1      0.004      0.036       0.003       0.035
   563.6      0.019      0.036       0.013       0.035
   644.1      0.073      0.021       0.050       0.019
   724.7      0.246      0.021       0.173       0.020
   805.2      0.767      0.029       0.553       0.025

  """

test "the summary of a lens that sits off center" with scenarios {
  with_tool(() => {
    write_file("shifted", wide_with(`"center_x": 1105, "center_y": 1059`))
    expect run_command("shifted") == CommandResult { stdout: shifted_summary }

    barrel = `{"width": 2400, "height": 1800, "focal_length": 1000, "center_x": 999.5, `
      + `"red": {"k1": -0.1}, "green": {"k1": -0.11}, "blue": {"k1": -0.13}}`
    write_file("barrel", barrel)
    expect run_command("barrel") == CommandResult { stdout: barrel_summary }
  })
}

test "a center on the panel's border is refused" with scenarios {
  with_tool(() => {
    write_file("low", wide_with(`"center_y": 2160`))
    expect run_command("low") == CommandResult {
      exit_code: 2,
      stderr: "lenswarp: low: center_y must be above 0 and below the height\n",
    }
  })
}

const folding_summary = """
  Usable viewing radius: 1099.6 px (98.4° across), just short of the fold in blue.
  The old inverse is within 0.5 px up to 601.5 px.

  Color  Entries  Table covers  Fold
  red         29     1161.8 px  at panel radius 1052.7 px
  green       29     1144.8 px  at panel radius 1033.8 px
  blue        29     1122.1 px  at panel radius 1002.4 px

  The worst in each ring, in pixels:
  Out to  old error  new error  old fringe  new fringe
   109.9      0.000      0.156       0.000       0.018
   219.9      0.000      0.248       0.000       0.110
   329.8      0.008      0.374       0.004       0.165
   439.8      0.072      0.371       0.025       0.213
   549.8      0.309      0.369       0.078       0.258
   659.7      0.728      0.360       0.106       0.286
   769.7      0.917      0.230       0.099       0.201
   879.7      0.917      0.318       0.348       0.297
   989.6      0.402      0.324       0.346       0.322
  1099.6       lost      0.368        lost       0.361

  """

const out_names = ["tables.csv", "placements.csv", "maps.svg"]

fn has_mesh(path: Str) -> Bool { read_file(path)?.starts_with(`{"vertices":[[0,0,`) == true }

const earlier_mesh = """

  \{
    "vertices": [[0, 0, 1080, 1080, 1080, 1080, 1080, 1080]],
    "triangles": []
  }

  """

const coarse_wide_summary = """
  Usable viewing radius: 1373.4 px (95.4° across), where red meets the panel's edge.
  The old inverse is within 0.5 px up to 690.1 px.

  Color  Entries  Table covers  Fold
  red         58     2738.6 px  none
  green       59     2846.1 px  none
  blue        60     3104.8 px  none

  The worst in each ring, in pixels:
  Out to  old error  new error  old fringe  new fringe
   137.3      0.000      0.362       0.000       0.109
   274.6      0.000      0.309       0.000       0.149
   412.0      0.004      0.365       0.002       0.300
   549.3      0.054      0.307       0.031       0.302
   686.7      0.473      0.182       0.242       0.160
   824.0      2.756      0.205       1.287       0.166
   961.3     11.665      0.215       5.013       0.209
  1098.7     38.021      0.216      14.983       0.213
  1236.0     99.349      0.213      35.370       0.188
  1373.4    214.107      0.205      66.987       0.186

  """

test "--mesh replaces an earlier mesh, and prints the same summary" with scenarios {
  (command, summary) = each(
    ("wide --mesh mesh.json", wide_summary),
    ("wide --tolerance 0.5 --mesh mesh.json", coarse_wide_summary),
    ("folding --mesh mesh.json --tolerance 0.5 --max-vertices 8192", folding_summary),
  )

  with_tool(() => {
    write_file("mesh.json", earlier_mesh)
    expect run_command(command) == CommandResult { stdout: summary }
    expect has_mesh("mesh.json")
  })
}

test "the mesh may go in a new --out folder, whose other files don't change" with scenarios {
  with_tool(() => {
    write_file("shifted", wide_with(`"center_x": 1105, "center_y": 1059`))
    expect run_command("shifted --out results --mesh results/mesh.json")
      == CommandResult { stdout: shifted_summary }
    expect has_mesh("results/mesh.json")

    expect run_command("shifted --out plain").exit_code == 0
    for name in out_names {
      expect read_file("results/{name}") == read_file("plain/{name}")
    }
  })
}

test "--max-vertices may be as low as 4 or as high as a million" with scenarios {
  with_tool(() => {
    expect run_command("wide -t 5000 --mesh m --max-vertices {each(4, 1_000_000)}").exit_code == 0
    expect has_mesh("m")
  })
}

test "a run whose mesh is refused saves no file and prints no summary" with scenarios {
  no_bending = `"red": {}, "green": {}, "blue": {}}`
  out_of_range = "--max-vertices must be 4 to 1000000 (see --help)"
  (command, exit_code, message) = each(
    (
      "wide --mesh m --max-vertices 300",
      1,
      "the mesh needs more than 300 vertices at this tolerance",
    ),
    ("flat --mesh m -t 1e-6", 1, "the mesh needs more than 65536 vertices at this tolerance"),
    ("speck -t 50 --mesh m", 1, "64-bit floats can't hold this mesh"),
    ("low --mesh m", 2, "low: center_y must be above 0 and below the height"),
    ("wide --mesh m --max-vertices 3", 2, out_of_range),
    ("wide --mesh m --max-vertices 1000001", 2, out_of_range),
    ("wide --mesh m --max-vertices 8.5", 2, "--max-vertices has to be an integer (see --help)"),
    ("wide --max-vertices 65536", 2, "--max-vertices needs --mesh (see --help)"),
    ("wide -t 50 --mesh absent/m", 2, `"absent/m": no such file or folder`),
    ("wide -t 50 --mesh ./wide", 2, "--mesh would replace the headset file"),
  )

  with_tool(() => {
    write_file("m", "old")
    write_file("flat", `{"width": 2160, "height": 2160, "focal_length": 1250, ` + no_bending)
    write_file("speck", wide_with(`"center_x": 1e-200`))
    write_file("low", wide_with(`"center_y": 2160`))
    expect run_command(command + each("", " --out results"))
      == CommandResult { exit_code: u8(exit_code), stderr: "lenswarp: {message}\n" }
    expect read_file("m") == "old" and read_file("wide") == wide_json
    expect out_names.all(name => read_file("results/{name}") is none)
  })
}

test "--mesh never replaces a file of --out, even one that isn't there yet" with scenarios {
  taken = each(out_names)
  before: Text? = each(none, some("old"))
  with_tool(() => {
    if before is some(text) { write_file("results/{taken}", text) }
    expect run_command("wide -t 50 --out results --mesh ./results/{taken}")
      == CommandResult { exit_code: 2, stderr: "lenswarp: --mesh would replace a file of --out\n" }
    for name in out_names {
      expect read_file("results/{name}") == if name == taken { before } else { none }
    }
  })
}

const fine_folding_summary = """
  Usable viewing radius: 1099.6 px (98.4° across), just short of the fold in blue.
  The old inverse is within 0.05 px up to 417.3 px.

  Color  Entries  Table covers  Fold
  red         93     1161.8 px  at panel radius 1052.7 px
  green       92     1144.8 px  at panel radius 1033.8 px
  blue        92     1122.1 px  at panel radius 1002.4 px

  The worst in each ring, in pixels:
  Out to  old error  new error  old fringe  new fringe
   109.9      0.000      0.033       0.000       0.013
   219.9      0.000      0.018       0.000       0.017
   329.8      0.008      0.023       0.004       0.022
   439.8      0.072      0.025       0.025       0.024
   549.8      0.309      0.025       0.078       0.024
   659.7      0.728      0.023       0.106       0.022
   769.7      0.917      0.036       0.099       0.033
   879.7      0.917      0.028       0.348       0.028
   989.6      0.402      0.035       0.346       0.034
  1099.6       lost      0.035        lost       0.033

  """

const coarse_shifted_summary = """
  Usable viewing radius: 1322.6 px (93.2° across), where red meets the panel's edge.
  The old inverse is within 0.5 px up to 690.4 px.

  Color  Entries  Table covers  Fold
  red         58     2884.8 px  none
  green       59     3002.1 px  none
  blue        60     3285.2 px  none

  The worst in each ring, in pixels:
  Out to  old error  new error  old fringe  new fringe
   132.2      0.000      0.320       0.000       0.094
   264.5      0.000      0.272       0.000       0.138
   396.7      0.003      0.323       0.002       0.272
   529.0      0.038      0.369       0.022       0.352
   661.3      0.328      0.165       0.171       0.144
   793.5      1.921      0.185       0.914       0.147
   925.8      8.248      0.197       3.621       0.183
  1058.0     27.467      0.199      11.117       0.198
  1190.3     73.806      0.198      27.247       0.187
  1322.6    164.571      0.192      54.227       0.168

  """

const unbent_summary = """
  Usable viewing radius: 594.0 px (73.2° across), where red meets the panel's edge.
  The old inverse is within 0.05 px up to 594.0 px.

  Color  Entries  Table covers  Fold
  red          3      990.0 px  none
  green        3     1000.0 px  none
  blue         3     1015.6 px  none

  The worst in each ring, in pixels:
  Out to  old error  new error  old fringe  new fringe
    59.4      0.000      0.000       0.000       0.000
   118.8      0.000      0.000       0.000       0.000
   178.2      0.000      0.000       0.000       0.000
   237.6      0.000      0.000       0.000       0.000
   297.0      0.000      0.000       0.000       0.000
   356.4      0.000      0.000       0.000       0.000
   415.7      0.000      0.000       0.000       0.000
   475.2      0.000      0.000       0.000       0.000
   534.6      0.000      0.000       0.000       0.000
   594.0      0.000      0.000       0.000       0.000

  """

const coarse_unbent_summary = unbent_summary.replace("within 0.05", "within 0.5")

const unbent = `{"width": 1200, "height": 1600, "focal_length": 800, `
  + `"red": {"scale": 0.99}, "green": {}, "blue": {"scale": 1.015625}}`

test "--decimals rounds tables.csv, and prints the same summary" with scenarios {
  (command, summary, rows) = each(
    (
      "wide --decimals 5",
      wide_summary,
      "red,0.00000,0.00000 red,85.83870,86.26965 red,1373.41913,1080.00000",
    ),
    ("folding --decimals 3", fine_folding_summary, "red,0.000,0.000 blue,1122.108,1002.450"),
    (
      "unbent --decimals 2",
      unbent_summary,
      "blue,0.00,0.00 blue,609.38,600.00 blue,1015.63,1000.00",
    ),
    (
      "unbent --decimals 0 --tolerance 0.5",
      coarse_unbent_summary,
      "blue,0,0 blue,609,600 blue,1016,1000",
    ),
  )

  with_tool(() => {
    write_file("unbent", unbent)
    expect run_command("{command} --out results") == CommandResult { stdout: summary }
    tables = read_file("results/tables.csv") else panic("it was saved")
    expect tables.starts_with("color,view_radius,panel_radius\n")
    for row in rows.words() { expect tables.contains("\n{row}\n") }
  })
}

test "--decimals changes no other file" with scenarios {
  with_tool(() => {
    write_file("shifted", wide_with(`"center_x": 1105, "center_y": 1059`))
    expect run_command("shifted --out results --decimals 9 -t 0.5 --mesh results/mesh.json")
      == CommandResult { stdout: coarse_shifted_summary }
    expect run_command("shifted --out plain -t 0.5 --mesh plain/mesh.json").exit_code == 0
    for name in ["tables.csv", "placements.csv", "maps.svg", "mesh.json"] {
      expect (read_file("results/{name}") == read_file("plain/{name}")) == (name != "tables.csv")
    }
  })
}

test "--decimals needs --out" with scenarios {
  with_tool(() => {
    expect run_command("wide --decimals 5" + each("", " --mesh mesh.json"))
      == CommandResult { exit_code: 2, stderr: "lenswarp: --decimals needs --out (see --help)\n" }
    expect read_file("mesh.json") is none
  })
}

test "a run whose decimals are refused saves no file and prints no summary" with scenarios {
  (command, exit_code, message) = each(
    ("wide --decimals 10", 2, "must be 0 to 9 (see --help)"),
    ("wide --decimals -1", 2, "must be 0 to 9 (see --help)"),
    ("wide --decimals 2.5", 2, "has to be an integer (see --help)"),
    ("wide --decimals 0", 1, "0 is too few: the red table would be out of tolerance"),
    // Here every entry is within tolerance, but some pixels between them aren't.
    ("wide --decimals 2", 1, "2 is too few: the blue table would be out of tolerance"),
    ("speck --decimals 9", 1, "9 is too few: the red table wouldn't be strictly increasing"),
    (
      "wide --decimals 0 -t 50",
      1,
      "0 is too few: the red table would light the usable radius off the panel",
    ),
  )

  with_tool(() => {
    write_file("speck", wide_with(`"center_x": 1e-200`))
    for name in out_names { write_file("results/{name}", "old") }
    expect run_command("{command} --out results --mesh m")
      == CommandResult { exit_code: u8(exit_code), stderr: "lenswarp: --decimals {message}\n" }
    expect read_file("m") is none and out_names.all(name => read_file("results/{name}") == "old")
  })
}

test "a folder in place of maps.svg is refused before anything is saved" with scenarios {
  with_tool(() => {
    write_file("o/maps.svg/keep.txt", "keep\n")
    expect run_command("wide --mesh mesh.json --out o")
      == CommandResult { exit_code: 2, stderr: "lenswarp: \"o/maps.svg\": it's a folder\n" }
    expect ["mesh.json", "o/tables.csv", "o/placements.csv"].all(path => read_file(path) is none)
    expect read_file("o/maps.svg/keep.txt") == "keep\n"
  })
}

test "a file that may not be written is refused before anything is saved" with scenarios {
  names = ["mesh.json", "tables.csv", "placements.csv", "maps.svg"]
  read_only = each(names)
  with_tool(() => {
    write_file("o/{read_only}", "old")
    scenarios.main_host().run_function(() => {
      file_details.chmod("o/{read_only}", 0o444) catch e { panic("{e}") }
    })

    expect run_command("wide -t 50 --out o --mesh o/mesh.json")
      == CommandResult { exit_code: 2, stderr: "lenswarp: \"o/{read_only}\": access is denied\n" }
    for name in names {
      expect read_file("o/{name}") == if name == read_only { "old" } else { none }
    }
  })
}

test "a folder that may not be written is refused, even if its files have hard links"
    with scenarios {
  with_tool(() => {
    for name in out_names { write_file("o/{name}", "old") }
    scenarios.main_host().run_function(() => {
      {
        for name in out_names { file_details.make_hard_link("o/{name}", "o/{name}.bak") }
        file_details.chmod("o", 0o555)
      } catch e {
        panic("{e}")
      }
    })

    expect run_command("wide -t 50 --out o --mesh m")
      == CommandResult { exit_code: 2, stderr: "lenswarp: \"o/tables.csv\": access is denied\n" }
    expect read_file("m") is none
  })
}

const not_a_mesh = CommandResult {
  exit_code: 2,
  stderr: "lenswarp: --mesh would replace a file that isn't a mesh\n",
}

test "--mesh never replaces another headset's file, even one with a mistake in it" with scenarios {
  draft = folding_json.replace("k3", "k_3")
  with_tool(() => {
    expect run_command("--mesh folding wide") == not_a_mesh
    expect run_command("folding") == CommandResult { stdout: fine_folding_summary }

    write_file("draft", draft)
    expect run_command("wide --out o --mesh draft") == not_a_mesh
    expect read_file("draft") == draft and out_names.all(name => read_file("o/{name}") is none)
  })
}

const near_edge_summary = """
  Usable viewing radius: 59.7 px (5.5° across), where red meets the panel's edge.
  The old inverse is within 1 px up to 59.7 px.

  Color  Entries  Table covers  Fold
  red         39     4047.8 px  none
  green       39     4047.8 px  none
  blue        39     4047.8 px  none

  The worst in each ring, in pixels:
  Out to  old error  new error  old fringe  new fringe
     5.9      0.000      0.003       0.000       0.000
    11.9      0.000      0.005       0.000       0.000
    17.9      0.000      0.007       0.000       0.000
    23.8      0.000      0.009       0.000       0.000
    29.8      0.000      0.010       0.000       0.000
    35.8      0.000      0.010       0.000       0.000
    41.8      0.000      0.010       0.000       0.000
    47.7      0.000      0.010       0.000       0.000
    53.7      0.000      0.008       0.000       0.000
    59.7      0.000      0.005       0.000       0.000

  """

fn round_lens_at(field: Str, position: Str) -> CommandResult {
  lens = `{"width": 2160, "height": 2160, "focal_length": 1250, `
    + "\"{field}\": {position}, "
    + `"red": {"k1": 0.2}, "green": {"k1": 0.2}, "blue": {"k1": 0.2}}`
  write_file("lens", lens)
  run_command("lens -t 1 --out o --decimals 1")
}

test "rounded tables that just meet an edge are saved for either eye" with scenarios {
  with_tool(() => {
    expect round_lens_at(each("center_x", "center_y"), each("59.7", "2100.3"))
      == CommandResult { stdout: near_edge_summary }
    expect read_file("o/tables.csv")?.contains("\nred,59.7,59.7\n") == true
  })
}

test "rounded tables that pass an edge by a millionth of a pixel are refused" with scenarios {
  message = "--decimals 1 is too few: the red table would light the usable radius off the panel"
  with_tool(() => {
    expect round_lens_at("center_y", "2100.300001")
      == CommandResult { exit_code: 1, stderr: "lenswarp: {message}\n" }
  })
}

const oblong = `{"width": 1700, "height": 980, "center_x": 500, "center_y": 480, `
  + `"focal_length": 420, "red": {}, "green": {"scale": 1.25}, "blue": {"scale": 0.875}}`

const oblong_summary = """
  Usable viewing radius: 420.0 px (90.0° across), where blue meets the panel's edge.
  The old inverse is within 250 px up to 420.0 px.

  Color  Entries  Table covers  Fold
  red          3     1300.0 px  none
  green        3     1625.0 px  none
  blue         3     1137.5 px  none

  The worst in each ring, in pixels:
  Out to  old error  new error  old fringe  new fringe
    42.0      0.000      0.000       0.000       0.000
    84.0      0.000      0.000       0.000       0.000
   126.0      0.000      0.000       0.000       0.000
   168.0      0.000      0.000       0.000       0.000
   210.0      0.000      0.000       0.000       0.000
   252.0      0.000      0.000       0.000       0.000
   294.0      0.000      0.000       0.000       0.000
   336.0      0.000      0.000       0.000       0.000
   378.0      0.000      0.000       0.000       0.000
   420.0      0.000      0.000       0.000       0.000

  """

data SavedMesh is json.Json { vertices: List<[F64; 8]>, triangles: List<[Int; 3]> }

test "the smallest mesh has four vertices and three triangles" with scenarios {
  with_tool(() => {
    write_file("oblong", oblong)
    write_file("mesh.json", "")
    expect run_command("oblong -t 250 --mesh mesh.json --max-vertices 4")
      == CommandResult { stdout: oblong_summary }
    saved = json.decode_strict<SavedMesh>(read_file("mesh.json") else panic("it was saved"))
    expect saved.vertices.size == 4 and saved.triangles == [[0, 1, 2], [0, 2, 3], [0, 3, 1]]
  })
}

test "of several refusals, the first is reported, and no file changes" with scenarios {
  blue_only = `{"width": 2160, "height": 2160, "focal_length": 1250, `
    + `"red": {}, "green": {}, "blue": {"scale": 1.014, "k1": 0.24, "k2": 0.29}}`
  files: List<(Text, Text)> = [
    ("blue_only", blue_only),
    ("a/maps.svg", wide_json),
    ("b/placements.csv", "old\n"),
    ("b/tables.csv/keep.txt", "keep\n"),
    ("c/placements.csv/keep.txt", "keep\n"),
  ]

  (command, exit_code, message) = each(
    (
      "blue_only -t 3e-9 --mesh blue_only",
      1,
      "the blue curve can't be solved to this tolerance in 64-bit floats",
    ),
    (
      "wide --out o --decimals 2 --mesh m --max-vertices 300",
      1,
      "--decimals 2 is too few: the blue table would be out of tolerance",
    ),
    ("a/maps.svg --out a --mesh a/maps.svg", 2, "--out would replace the headset file"),
    ("wide --out b --mesh b/placements.csv", 2, "--mesh would replace a file of --out"),
    ("wide --out c --mesh folding", 2, `"c/placements.csv": it's a folder`),
  )

  with_tool(() => {
    for (path, text) in files { write_file(path, text) }
    before = all_files()
    expect run_command(command) == CommandResult { exit_code, stderr: "lenswarp: {message}\n" }
    expect all_files() == before
  })
}

fn all_files() -> Map<Text, List<u8>> {
  var files = Map<Text, List<u8>>()
  scenarios.main_host().edit_disk(disk => { files = copy disk.files })
  files
}

test "rounded tables that miss the usable radius beside a fold are refused" with scenarios {
  (k1, damage) = each(
    (-2966, "would light the usable radius past its fold"),
    (-3617, "would end inside the usable radius"),
  )

  with_tool(() => {
    lens = `{"width": 2400, "height": 1800, "focal_length": 1000, "red": {}, "green": {}, `
      + "\"blue\": \{\"k1\": {k1}}}"
    write_file("lens", lens)
    before = all_files()
    expect run_command("lens -t 50 --out o --decimals 0") == CommandResult {
      exit_code: 1,
      stderr: "lenswarp: --decimals 0 is too few: the blue table {damage}\n",
    }

    expect all_files() == before
  })
}
