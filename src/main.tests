// These tests run the real main on a simulated machine. They go by subject: the summary, wrong
// input, --out, --decimals, --mesh, and destinations that are refused.
import server/scenarios { CommandResult, read_file, run_command, write_file }
import ./samples { folding_json, wide_json }
import ./summaries

fn wide_with(fields: Str) -> Text { wide_json.replace(`"height"`, fields + `, "height"`) }

// The headset files that every test starts with.
const headsets: List<(Text, Text)> = [
  ("wide", wide_json),
  ("folding", folding_json),
  ("shifted", wide_with(`"center_x": 1105, "center_y": 1059`)),
  ("speck", wide_with(`"center_x": 1e-200`)),  // Its usable circle is too small for floats.
  ("low", wide_with(`"center_y": 2160`)),      // Its center is on the panel's border.
]

fn with_tool(scene: fn()) {
  scenarios.run(main, autostart: false, () => {
    for (name, text) in headsets { write_file(name, text) }
    scene()
  })
}

const out_names: List<Text> = ["tables.csv", "placements.csv", "maps.svg"]
const saved_names: List<Text> = out_names + ["mesh.json"]

fn printed(summary: Str) -> CommandResult { CommandResult { stdout: summary } }

fn refusal(exit_code: Int, message: Str) -> CommandResult {
  CommandResult { exit_code, stderr: "lenswarp: {message}\n" }
}

// A refused run prints just its message, and adds, changes or removes no file.
fn expect_refused(command: Str, exit_code: Int, message: Str) {
  before = all_files()
  expect run_command(command) == refusal(exit_code, message)
  expect all_files() == before
}

fn all_files() -> Map<Text, List<u8>> {
  var files = Map<Text, List<u8>>()
  scenarios.main_host().edit_disk(disk => { files = copy disk.files })
  expect files.size >= headsets.size
  files
}

// ---- The summary ----

test "the summary of a lens with no fold" with scenarios {
  with_tool(() => { expect run_command("wide") == printed(summaries.wide) })
}

test "a fold is reported, and limits the radius" with scenarios {
  with_tool(() => {
    summary = run_command("folding --tolerance 0.5").stdout
    expect summary.contains("1099.6 px (98.4° across), just short of the fold in blue.")
    expect summary.contains("1122.1 px  at panel radius 1002.4 px")
    expect summary.contains("within 0.5 px") and summary.contains("lost")
  })
}

test "the summary of a lens that sits off center" with scenarios {
  with_tool(() => {
    expect run_command("shifted") == printed(summaries.shifted)

    barrel = `{"width": 2400, "height": 1800, "focal_length": 1000, "center_x": 999.5, `
      + `"red": {"k1": -0.1}, "green": {"k1": -0.11}, "blue": {"k1": -0.13}}`
    write_file("barrel", barrel)
    expect run_command("barrel") == printed(summaries.barrel)
  })
}

// ---- Wrong input ----

test "each failure has its message and its exit code" with scenarios {
  (command, exit_code, message) = each(
    ("absent", 2, `"absent": no such file or folder`),
    ("damaged", 2, `damaged: "red.scale": must be above 0`),
    ("wide -t 0", 2, "--tolerance: must be above 0 (see --help)"),
    ("wide -t 1e-13", 1, "the red curve can't be solved to this tolerance in 64-bit floats"),
  )

  with_tool(() => {
    write_file("damaged", wide_json.replace("0.994", "-1"))
    expect_refused(command, exit_code, message)
  })
}

test "a center on the panel's border is refused" with scenarios {
  with_tool(() => expect_refused("low", 2, "low: center_y must be above 0 and below the height"))
}

// ---- Runs with --out ----

test "--out saves the results, and a run that's refused leaves them alone" with scenarios {
  with_tool(() => {
    expect run_command("wide --out results") == printed(summaries.wide)
    tables = read_file("results/tables.csv")
    expect tables?.starts_with("color,view_radius,panel_radius\nred,0,0\n") == true
    expect read_file("results/placements.csv")?.starts_with("version,") == true
    expect read_file("results/maps.svg")?.starts_with("<svg ") == true

    message = "the red curve can't be solved to this tolerance in 64-bit floats"
    expect_refused("folding --out results -t 1e-13", 1, message)
  })
}

test "a full disk is reported, and leaves each file whole" with scenarios {
  with_tool(() => {
    expect run_command("wide --out before").exit_code == 0
    expect run_command("folding --out after").exit_code == 0
    for name in out_names {
      write_file("results/{name}", read_file("before/{name}") else panic("it was saved"))
    }

    // That's room for the tables, but not for the placements.
    scenarios.main_host().edit_disk(disk => { disk.free_bytes = 100_000 })
    expect run_command("folding --out results")
      == refusal(2, `"results/placements.csv": the disk is full`)

    expect read_file("results/tables.csv") == read_file("after/tables.csv")
    expect read_file("results/placements.csv") == read_file("before/placements.csv")
    expect read_file("results/maps.svg") == read_file("before/maps.svg")
  })
}

// ---- Runs with --decimals ----

const unbent = `{"width": 1200, "height": 1600, "focal_length": 800, `
  + `"red": {"scale": 0.99}, "green": {}, "blue": {"scale": 1.015625}}`

test "--decimals rounds tables.csv, and prints the same summary" with scenarios {
  (command, summary, rows) = each(
    (
      "wide --decimals 5",
      summaries.wide,
      "red,0.00000,0.00000 red,85.83870,86.26965 red,1373.41913,1080.00000",
    ),
    ("folding --decimals 3", summaries.folding, "red,0.000,0.000 blue,1122.108,1002.450"),
    (
      "unbent --decimals 2",
      summaries.unbent,
      "blue,0.00,0.00 blue,609.38,600.00 blue,1015.63,1000.00",
    ),
    (
      "unbent --decimals 0 --tolerance 0.5",
      summaries.unbent_at_half_px,
      "blue,0,0 blue,609,600 blue,1016,1000",
    ),
  )

  with_tool(() => {
    write_file("unbent", unbent)
    expect run_command("{command} --out results") == printed(summary)
    tables = read_file("results/tables.csv") else panic("it was saved")
    expect tables.starts_with("color,view_radius,panel_radius\n")
    for row in rows.words() { expect tables.contains("\n{row}\n") }
  })
}

test "--decimals changes no other file" with scenarios {
  with_tool(() => {
    expect run_command("shifted --out results --decimals 9 -t 0.5 --mesh results/mesh.json")
      == printed(summaries.shifted_at_half_px)
    expect run_command("shifted --out plain -t 0.5 --mesh plain/mesh.json").exit_code == 0
    for name in saved_names {
      expect (read_file("results/{name}") == read_file("plain/{name}")) == (name != "tables.csv")
    }
  })
}

test "--decimals needs --out" with scenarios {
  command = "wide --decimals 5" + each("", " --mesh mesh.json")
  with_tool(() => expect_refused(command, 2, "--decimals needs --out (see --help)"))
}

test "a run whose decimals are refused saves no file and prints no summary" with scenarios {
  (command, exit_code, message) = each(
    ("wide --decimals 10", 2, "must be 0 to 9 (see --help)"),
    ("wide --decimals -1", 2, "must be 0 to 9 (see --help)"),
    ("wide --decimals 2.5", 2, "has to be an integer (see --help)"),
    ("wide --decimals 0", 1, "0 is too few: the red table would be out of tolerance"),
    // Here every entry is within tolerance, but some pixels between them aren't.
    ("wide --decimals 2", 1, "2 is too few: the blue table would be out of tolerance"),
    ("speck --decimals 9", 1, "9 is too few: the red table wouldn't be strictly increasing"),
    (
      "wide --decimals 0 -t 50",
      1,
      "0 is too few: the red table would light the usable radius off the panel",
    ),
  )

  with_tool(() => {
    for name in out_names { write_file("results/{name}", "old") }
    expect_refused("{command} --out results --mesh m", exit_code, "--decimals {message}")
  })
}

test "rounded tables that miss the usable radius beside a fold are refused" with scenarios {
  (k1, damage) = each(
    (-2966, "would light the usable radius past its fold"),
    (-3617, "would end inside the usable radius"),
  )

  lens = `{"width": 2400, "height": 1800, "focal_length": 1000, "red": {}, "green": {}, `
    + "\"blue\": \{\"k1\": {k1}}}"
  with_tool(() => {
    write_file("lens", lens)
    message = "--decimals 0 is too few: the blue table {damage}"
    expect_refused("lens -t 50 --out o --decimals 0", 1, message)
  })
}

fn lens_at(field: Str, position: Str) -> Text {
  `{"width": 2160, "height": 2160, "focal_length": 1250, `
    + "\"{field}\": {position}, "
    + `"red": {"k1": 0.2}, "green": {"k1": 0.2}, "blue": {"k1": 0.2}}`
}

test "rounded tables that just meet an edge are saved for either eye" with scenarios {
  with_tool(() => {
    write_file("lens", lens_at(each("center_x", "center_y"), each("59.7", "2100.3")))
    expect run_command("lens -t 1 --out o --decimals 1") == printed(summaries.near_edge_at_1_px)
    expect read_file("o/tables.csv")?.contains("\nred,59.7,59.7\n") == true
  })
}

test "rounded tables that pass an edge by a millionth of a pixel are refused" with scenarios {
  message = "--decimals 1 is too few: the red table would light the usable radius off the panel"
  with_tool(() => {
    write_file("lens", lens_at("center_y", "2100.300001"))
    expect_refused("lens -t 1 --out o --decimals 1", 1, message)
  })
}

// ---- Runs with --mesh ----

fn has_mesh(path: Str) -> Bool { read_file(path)?.starts_with(`{"vertices":[[0,0,`) == true }

const earlier_mesh = """

  \{
    "vertices": [[0, 0, 1080, 1080, 1080, 1080, 1080, 1080]],
    "triangles": []
  }

  """

test "--mesh replaces an earlier mesh, and prints the same summary" with scenarios {
  (command, summary) = each(
    ("wide --mesh mesh.json", summaries.wide),
    ("wide --tolerance 0.5 --mesh mesh.json", summaries.wide_at_half_px),
    ("folding --mesh mesh.json --tolerance 0.5 --max-vertices 8192", summaries.folding_at_half_px),
  )

  with_tool(() => {
    write_file("mesh.json", earlier_mesh)
    expect run_command(command) == printed(summary)
    expect has_mesh("mesh.json")
  })
}

test "the mesh may go in a new --out folder, whose other files don't change" with scenarios {
  with_tool(() => {
    expect run_command("shifted --out results --mesh results/mesh.json")
      == printed(summaries.shifted)
    expect has_mesh("results/mesh.json")

    expect run_command("shifted --out plain").exit_code == 0
    for name in out_names {
      expect read_file("results/{name}") == read_file("plain/{name}")
    }
  })
}

const oblong = `{"width": 1700, "height": 980, "center_x": 500, "center_y": 480, `
  + `"focal_length": 420, "red": {}, "green": {"scale": 1.25}, "blue": {"scale": 0.875}}`

data SavedMesh is json.Json { vertices: List<[F64; 8]>, triangles: List<[Int; 3]> }

test "the smallest mesh has four vertices and three triangles" with scenarios {
  with_tool(() => {
    write_file("oblong", oblong)
    write_file("mesh.json", "")
    expect run_command("oblong -t 250 --mesh mesh.json --max-vertices 4")
      == printed(summaries.oblong_at_250_px)
    saved = json.decode_strict<SavedMesh>(read_file("mesh.json") else panic("it was saved"))
    expect saved.vertices.size == 4 and saved.triangles == [[0, 1, 2], [0, 2, 3], [0, 3, 1]]
  })
}

test "--max-vertices may be as low as 4 or as high as a million" with scenarios {
  with_tool(() => {
    expect run_command("wide -t 5000 --mesh m --max-vertices {each(4, 1_000_000)}").exit_code == 0
    expect has_mesh("m")
  })
}

test "a run whose mesh is refused saves no file and prints no summary" with scenarios {
  no_bending = `"red": {}, "green": {}, "blue": {}}`
  out_of_range = "--max-vertices must be 4 to 1000000 (see --help)"
  (command, exit_code, message) = each(
    (
      "wide --mesh m --max-vertices 300",
      1,
      "the mesh needs more than 300 vertices at this tolerance",
    ),
    ("flat --mesh m -t 1e-6", 1, "the mesh needs more than 65536 vertices at this tolerance"),
    ("speck -t 50 --mesh m", 1, "64-bit floats can't hold this mesh"),
    ("low --mesh m", 2, "low: center_y must be above 0 and below the height"),
    ("wide --mesh m --max-vertices 3", 2, out_of_range),
    ("wide --mesh m --max-vertices 1000001", 2, out_of_range),
    ("wide --mesh m --max-vertices 8.5", 2, "--max-vertices has to be an integer (see --help)"),
    ("wide --max-vertices 65536", 2, "--max-vertices needs --mesh (see --help)"),
    ("wide -t 50 --mesh absent/m", 2, `"absent/m": no such file or folder`),
    ("wide -t 50 --mesh ./wide", 2, "--mesh would replace the headset file"),
  )

  with_tool(() => {
    write_file("m", "old")
    write_file("flat", `{"width": 2160, "height": 2160, "focal_length": 1250, ` + no_bending)
    expect_refused(command + each("", " --out results"), exit_code, message)
  })
}

// ---- Destinations that are refused ----

test "a folder that can't be made is reported" with scenarios {
  with_tool(() => expect_refused("wide --out wide", 2, `"wide": it isn't a folder`))
}

test "--out never replaces the headset file, but may save beside it" with scenarios {
  taken = each(out_names)
  with_tool(() => {
    write_file("lens/{taken}", wide_json)
    expect_refused("lens/{taken} --out ./lens/", 2, "--out would replace the headset file")

    write_file("lens/wide.json", wide_json)
    expect run_command("lens/wide.json --out lens") == printed(summaries.wide)
  })
}

test "--mesh never replaces a file of --out, even one that isn't there yet" with scenarios {
  (taken, is_there) = (each(out_names), each(false, true))
  with_tool(() => {
    if is_there { write_file("results/{taken}", "old") }
    command = "wide -t 50 --out results --mesh ./results/{taken}"
    expect_refused(command, 2, "--mesh would replace a file of --out")
  })
}

test "a folder in place of maps.svg is refused before anything is saved" with scenarios {
  with_tool(() => {
    write_file("o/maps.svg/keep.txt", "keep\n")
    expect_refused("wide --mesh mesh.json --out o", 2, `"o/maps.svg": it's a folder`)
  })
}

test "a file that may not be written is refused before anything is saved" with scenarios {
  read_only = each(saved_names)
  with_tool(() => {
    write_file("o/{read_only}", "old")
    scenarios.main_host().run_function(() => {
      file_details.chmod("o/{read_only}", 0o444) catch e { panic("{e}") }
    })

    message = "\"o/{read_only}\": access is denied"
    expect_refused("wide -t 50 --out o --mesh o/mesh.json", 2, message)
  })
}

test "a folder that may not be written is refused, even if its files have hard links"
    with scenarios {
  with_tool(() => {
    for name in out_names { write_file("o/{name}", "old") }
    scenarios.main_host().run_function(() => {
      {
        for name in out_names { file_details.make_hard_link("o/{name}", "o/{name}.bak") }
        file_details.chmod("o", 0o555)
      } catch e {
        panic("{e}")
      }
    })

    expect_refused("wide -t 50 --out o --mesh m", 2, `"o/tables.csv": access is denied`)
  })
}

test "--mesh never replaces another headset's file, even one with a mistake in it" with scenarios {
  message = "--mesh would replace a file that isn't a mesh"
  with_tool(() => {
    expect_refused("--mesh folding wide", 2, message)
    expect run_command("folding") == printed(summaries.folding)

    write_file("draft", folding_json.replace("k3", "k_3"))
    expect_refused("wide --out o --mesh draft", 2, message)
  })
}

test "of several refusals, the first is reported, and no file changes" with scenarios {
  blue_only = `{"width": 2160, "height": 2160, "focal_length": 1250, `
    + `"red": {}, "green": {}, "blue": {"scale": 1.014, "k1": 0.24, "k2": 0.29}}`
  (command, exit_code, message) = each(
    (
      "blue_only -t 3e-9 --mesh blue_only",
      1,
      "the blue curve can't be solved to this tolerance in 64-bit floats",
    ),
    (
      "wide --out o --decimals 2 --mesh m --max-vertices 300",
      1,
      "--decimals 2 is too few: the blue table would be out of tolerance",
    ),
    ("a/maps.svg --out a --mesh a/maps.svg", 2, "--out would replace the headset file"),
    ("wide --out b --mesh b/placements.csv", 2, "--mesh would replace a file of --out"),
    ("wide --out c --mesh folding", 2, `"c/placements.csv": it's a folder`),
  )

  with_tool(() => {
    write_file("blue_only", blue_only)
    write_file("a/maps.svg", wide_json)
    write_file("b/placements.csv", "old\n")
    write_file("b/tables.csv/keep.txt", "keep\n")
    write_file("c/placements.csv/keep.txt", "keep\n")
    expect_refused(command, exit_code, message)
  })
}
