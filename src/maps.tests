import ./comparison { compare }
import ./old_lens { Curve }
import ./samples { flat, headset_of, pincushion }

expect shade(0.999) == "#932e8f" and shade(1.0) == "#c23a73"
expect shade(0.0) == "#141a3c" and shade(F64.infinity()) == "#fdf5b0"

test "the old inverse's map brightens toward the rim, and the new tables' stays dark" {
  built = Correction.build(headset_of(pincushion), 0.005)
  old_map = heat_map(Survey(built, :old), :error)
  expect old_map.text().starts_with("<circle r='170' fill='#fdf5b0'/>")
  expect old_map.text().count("<circle") == shades.size
  expect heat_map(Survey(built, :new), :error).text() == "<circle r='170' fill='#141a3c'/>"
}

test "only the new tables put an outer dot's three colors in its ring" {
  built = Correction.build(headset_of(pincushion), 0.005)
  expect dot(built, :new, 0.9, 0.0).text().count("cx='153'") == 4
  expect dot(built, :old, 0.9, 0.0).text().count("cx='153'") == 1
}

test "pixels that the old inverse loses don't spoil the picture" {
  built = Correction.build(headset_of(Curve { ..flat, k1: 1.0, k3: -0.5 }), 0.05)
  picture = svg(built, compare(built))
  expect picture.contains("Worst, in pixels: lost")
  expect not picture.lower_ascii().contains(each("nan", "inf", "e+"))
}
