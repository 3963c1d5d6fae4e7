const example = `{"width": 800, "height": 600, "focal_length": 500, `
  + `"red": {"scale": 0.99}, "green": {"k1": 0.1}, "blue": {"k2": 0.2, "k3": -0.3}}`

test "each color gets its own curve" {
  headset = Headset.parse(example)
  expect headset.curve(:red) == Curve { focal_length: 500.0, scale: 0.99 }
  expect headset.curve(:green) == Curve { focal_length: 500.0, k1: 0.1 }
  expect headset.curve(:blue) == Curve { focal_length: 500.0, k2: 0.2, k3: -0.3 }
  expect headset.edge_radius() == 300.0 and headset.corner_radius() == 500.0
}

test "the nearest edge is a side if the panel is taller than it's wide" {
  (width, height) = each((601, 800), (800, 601), (601, 601))
  expect Headset { ..Headset.parse(example), width, height }.edge_radius() == 300.5
}

test "a number out of range, or an unknown or missing field, is refused" {
  (right, wrong) = each(
    ("800", "0"),
    ("600", "600.5"),
    ("500", "-500"),
    ("0.99", "0"),
    ("0.1", "1e999"),
    ("k3", "k4"),
    (`"green": {"k1": 0.1},`, ""),
  )

  expect Headset.parse(example.replace(right, wrong)) fails json.Error { .. }
}

fn example_with(fields: Str) -> Text { example.replace(`"height"`, fields + `, "height"`) }

test "radii are measured from the lens's center, to the nearest edge and the farthest corner" {
  (fields, edge, across, down) = each(
    (`"center_x": 100.5`, 100.5, 699.5, 300.0),
    (`"center_x": 750`, 50.0, 750.0, 300.0),
    (`"center_x": 420`, 300.0, 420.0, 300.0),
    (`"center_y": 0.25`, 0.25, 400.0, 599.75),
    (`"center_x": 200, "center_y": 450`, 150.0, 600.0, 450.0),
  )

  headset = Headset.parse(example_with(fields))
  expect headset.edge_radius() == edge
  expect headset.corner_radius().is_near(across.hypot(down), 1e-12)
}

test "with no center, the radii are half the short side and half the diagonal, to the last digit" (
  width: PixelCount,
  height: PixelCount,
) {
  headset = Headset { ..Headset.parse(example), width, height }
  expect headset.edge_radius() == F64(min(width, height)) / 2.0
  expect headset.corner_radius()
    == (F64(width) * F64(width) + F64(height) * F64(height)).sqrt() / 2.0
}

test "a center that isn't inside the panel's border is refused by its name" {
  (field, other, border) = each(("center_x", "center_y", "800"), ("center_y", "center_x", "600"))
  value = each("0", "-0.0", "-1", border, "801", "1e999", "null", `"300"`)
  _ = Headset.parse(example_with("\"{field}\": {value}")) catch e {
    expect "{e}".contains(field) and not "{e}".contains(other)
    return
  }

  panic("it should be refused")
}
