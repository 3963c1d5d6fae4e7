const example = `{"width": 800, "height": 600, "focal_length": 500, `
  + `"red": {"scale": 0.99}, "green": {"k1": 0.1}, "blue": {"k2": 0.2, "k3": -0.3}}`

test "each color gets its own curve" {
  headset = Headset.parse(example)
  expect headset.curve(:red) == Curve { focal_length: 500.0, scale: 0.99 }
  expect headset.curve(:green) == Curve { focal_length: 500.0, k1: 0.1 }
  expect headset.curve(:blue) == Curve { focal_length: 500.0, k2: 0.2, k3: -0.3 }
  expect headset.edge_radius() == 300.0 and headset.corner_radius() == 500.0
}

test "the nearest edge is a side if the panel is taller than it's wide" {
  (width, height) = each((601, 800), (800, 601), (601, 601))
  expect Headset { ..Headset.parse(example), width, height }.edge_radius() == 300.5
}

test "a number out of range, or an unknown or missing field, is refused" {
  (right, wrong) = each(
    ("800", "0"),
    ("600", "600.5"),
    ("500", "-500"),
    ("0.99", "0"),
    ("0.1", "1e999"),
    ("k3", "k4"),
    (`"green": {"k1": 0.1},`, ""),
  )

  expect Headset.parse(example.replace(right, wrong)) fails json.Error { .. }
}
