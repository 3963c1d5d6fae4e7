import ./headset { Distortion }
import ./old_lens { OldLens }
import ./samples { Shape, flat, folding, headset_of }

test "with no fold, the color that's magnified least meets the panel's edge first" {
  correction =
    Correction.build(Headset { ..headset_of(flat), green: Distortion { scale: 0.5 } }, 0.05)
  expect correction.usable == Limit { view_radius: 450.0, color: :green, obstacle: :panel_edge }
  expect correction.channels.map(channel => channel.table.last().target) == [1500.0, 750.0, 1500.0]
}

test "one color's fold limits all three, even if its edge is seen nearer the center" {
  // Blue folds at 500, which is seen at 1,000 / 3. Its edge is seen at -72.
  headset = Headset { ..headset_of(flat), blue: Distortion { k1: -4.0 / 3.0 } }
  usable = Correction.build(headset, 0.05).usable
  expect usable.color == :blue and usable.obstacle == :fold
  expect usable.view_radius.is_near(980.0 / 3.0, 1e-9)
}

test "a fold just outside the edge keeps its margin, and one far outside is no obstacle" {
  expect Correction.build(headset_of(folding), 0.05).usable.obstacle == :fold
  narrow = Headset { ..headset_of(folding), height: 1200 }
  usable = Correction.build(narrow, 0.05).usable
  expect usable.obstacle == :panel_edge and usable.view_radius.is_near(528.0, 1e-9)
}

test "a curve that overflows is refused by its color" {
  headset = Headset { ..headset_of(flat), green: Distortion { k3: each(1e308, -1e308, 1e20) } }
  expect Correction.build(headset, 0.05) fails Unsolvable { color: :green }
}

test "each color can draw the usable rim, on the panel and before its fold" (
  red: Shape,
  green: Shape,
  blue: Shape,
) {
  headset = Headset {
    ..headset_of(red.curve()),
    green: headset_of(green.curve()).green,
    blue: headset_of(blue.curve()).blue,
  }

  correction = Correction.build(headset, 2.0)
  rim = correction.usable.view_radius
  for at, shape in [red, green, blue] {
    channel = correction.channels[at]
    radius = channel.table.panel_radius(rim) else panic("the table should reach the rim")
    expect OldLens.forward(shape.curve(), radius).is_near(rim, 2.0)
    if channel.fold is some(fold) { expect radius < fold.panel }

    last_pixel = min(900.0, channel.fold?.panel else 900.0)
    expect 0.0 < rim <= OldLens.forward(shape.curve(), last_pixel)
  }
}
