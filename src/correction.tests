import ./headset { Distortion }
import ./old_lens { OldLens }
import ./samples { Shape, flat, folding_at, folds_at_1000, headset_of, headset_of_shapes }

test "with no fold, the color that's magnified least meets the panel's edge first" {
  correction =
    Correction.build(Headset { ..headset_of(flat), green: Distortion { scale: 0.5 } }, 0.05)
  expect correction.usable == Limit { view_radius: 450.0, color: :green, obstacle: :panel_edge }
  expect correction.channels.map(channel => channel.table.last().target) == [1500.0, 750.0, 1500.0]
}

test "one color's fold limits all three, even if its edge is seen nearer the center" {
  // Blue folds at 500, which is seen at 1,000 / 3. Its edge is seen at -72.
  headset = Headset { ..headset_of(flat), blue: Distortion { k1: -4.0 / 3.0 } }
  usable = Correction.build(headset, 0.05).usable
  expect usable.color == :blue and usable.obstacle == :fold
  expect usable.view_radius.is_near(980.0 / 3.0, 1e-9)
}

test "a fold just outside the edge keeps its margin, and one far outside is no obstacle" {
  expect Correction.build(headset_of(folds_at_1000), 0.05).usable.obstacle == :fold
  narrow = Headset { ..headset_of(folds_at_1000), height: 1200 }
  usable = Correction.build(narrow, 0.05).usable
  expect usable.obstacle == :panel_edge and usable.view_radius.is_near(528.0, 1e-9)
}

test "the nearer of the edge and the fold's margin sets the radius, on a wide or a tall panel" {
  // The margin is at 1,960 / 3. An edge at 882 is seen just inside that, and one at 883 outside.
  (short_side, radius, obstacle) = each(
    (1, 0.499999958333, Obstacle.panel_edge),
    (1764, 653.290344, Obstacle.panel_edge),
    (1766, 1960.0 / 3.0, Obstacle.fold),
    (2000, 1960.0 / 3.0, Obstacle.fold),
  )

  (width, height) = each((2400, short_side), (short_side, 2400))
  usable = Correction.build(Headset { ..headset_of(folds_at_1000), width, height }, 2.0).usable
  expect usable.obstacle == obstacle and usable.view_radius.is_near(radius, 1e-9)
}

test "a fold in the corner's last pixel ends its own color's table, and one beyond it doesn't" {
  (width, height) = each((2400, 1800), (1800, 2400))
  inside = folding_at(1499.999)
  beyond = folding_at(1500.001)
  folded = each(Color.all)
  [red, green, blue] = Color.all.map(color => if color == folded { inside } else { beyond })
    else panic("there are three colors")

  headset = Headset { width, height, focal_length: 1000.0, red, green, blue }
  for channel in Correction.build(headset, 2.0).channels {
    expect (channel.fold is not none) == (channel.color == folded)
    end = if channel.color == folded { 1499.999 } else { 1500.0 }
    expect channel.table.last().ray.panel.is_near(end, 1e-9)
  }
}

test "a curve that overflows is refused by its color" {
  headset = Headset { ..headset_of(flat), green: Distortion { k3: each(1e308, -1e308, 1e20) } }
  expect Correction.build(headset, 0.05) fails Unsolvable { color: :green }
}

test "each color can draw the usable rim, on the panel and before its fold" (shapes: [Shape; 3]) {
  correction = Correction.build(headset_of_shapes(shapes), 2.0)
  rim = correction.usable.view_radius
  for at, shape in shapes {
    channel = correction.channels[at]
    radius = channel.table.panel_radius(rim) else panic("the table should reach the rim")
    expect OldLens.forward(shape.curve(), radius).is_near(rim, 2.0)
    expect radius <= 900.0
    if channel.fold is some(fold) { expect radius < fold.panel }

    last_pixel = min(900.0, channel.fold?.panel else 900.0)
    expect 0.0 < rim <= OldLens.forward(shape.curve(), last_pixel)
  }
}

test "a fold where the slope only just reaches zero limits the radius" {
  // The slope is (1 - 1.86 r²)², and as floats it dips below zero. That's seen at 391.059.
  usable = Correction.build(headset_of(Curve { ..flat, k1: -1.24, k2: 0.69192 }), 0.05).usable
  expect usable.obstacle == :fold and usable.view_radius.is_near(391.059 * 0.98, 0.001)
}

test "a curve whose whole picture rounds to nothing is refused" {
  // Half a pixel times the smallest float is 0.
  headset = Headset { ..headset_of(flat), height: 1, blue: Distortion { scale: 5e-324 } }
  expect Correction.build(headset, 0.05) fails Unsolvable { color: :blue }
}

test "a barrel lens's usable rim is lit on the panel" {
  barrel = each(Curve { ..flat, k1: -0.8, k2: 0.29 }, Curve { ..flat, k1: -0.1 })
  correction = Correction.build(headset_of(barrel), 0.05)
  expect correction.channels[0].table.panel_radius(correction.usable.view_radius) is some(radius)
    and radius <= 900.0
}

test "a fold that's a hair from the edge still gets a table, whose usable rim is on the panel" {
  gap = each(-1e-9, 0.0, 1e-11, 1e-9, 1e-7, 1e-5, 1e-3)
  headset = Headset { ..headset_of(flat), red: folding_at(900.0 + gap) }
  correction = Correction.build(headset, each(0.05, 1000.0))
  expect correction.usable.view_radius.is_near(588.0, 0.001)
  expect correction.channels[0].table.panel_radius(correction.usable.view_radius) is some(radius)
    and radius <= 900.0
}

test "a picture that's too small for floats to tell its edge from its corner is refused" {
  red = Distortion { scale: each(5e-324, 1e-323, 1e-320), k1: each(0.0, -0.1, -0.2) }
  side = each(2, 1, 3, 4)
  headset = Headset { ..headset_of(flat), width: side, height: side, focal_length: 1.0, red }
  expect Correction.build(headset, 0.05) fails Unsolvable { color: :red }
}
