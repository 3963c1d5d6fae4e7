import ./comparison { compare }
import ./old_lens { Curve }
import ./samples { flat, fringing, headset_of, pincushion }

expect shade(0.999) == "#932e8f" and shade(1.0) == "#c23a73"
expect shade(0.0) == "#141a3c" and shade(F64.infinity()) == "#fdf5b0"

test "the old inverse's map brightens toward the rim, and the new tables' stays dark" {
  built = Correction.build(headset_of(pincushion), 0.005)
  old_map = heat_map(Survey(built, :old), :error)
  expect old_map.text().starts_with("<circle r='170' fill='#fdf5b0'/>")
  expect old_map.text().count("<circle") == shades.size
  expect heat_map(Survey(built, :new), :error).text() == "<circle r='170' fill='#141a3c'/>"
}

test "only the new tables put an outer dot's three colors in its ring" {
  built = Correction.build(headset_of(pincushion), 0.005)
  expect dot(built, :new, 0.9, 0.0).text().count("cx='153'") == 4
  expect dot(built, :old, 0.9, 0.0).text().count("cx='153'") == 1
}

test "pixels that the old inverse loses don't spoil the picture" {
  built = Correction.build(headset_of(Curve { ..flat, k1: 1.0, k3: -0.5 }), 0.05)
  picture = svg(built, compare(built))
  expect picture.contains("Worst, in pixels: lost")
  expect not picture.lower_ascii().contains(each("nan", "inf", "e+"))
}

// Returns what's drawn between a title and its caption, and that caption.
fn under_title(picture: Str, title: Str) -> (Str, Str)? {
  (disc, rest) = (try picture.cut_text(">{title}</text>").1).cut_text("<text")
  caption = try (try rest).cut('>').1
  (disc.trim(), caption.cut('<').0)
}

test "each title is above its own version's map of its own flaw, or its own test pattern" {
  built = Correction.build(fringing, 0.05)
  picture = svg(built, compare(built))

  var discs = Set<Text>()
  for (version, name) in [(Version.old, "Old inverse"), (Version.new, "New tables")] {
    survey = Survey(built, version)
    for (flaw, subject) in [(Flaw.error, "pixel error"), (Flaw.fringe, "color fringe")] {
      map = heat_map(survey, flaw).xml()
      caption = "Worst, in pixels: {survey.worst_by_ring(flaw, 1)[0].to_fixed(3)}"
      expect under_title(picture, "{name}: {subject}") == (map[..], caption[..])
      discs.add(map)
    }

    pattern = test_pattern(built, version).xml()
    expect under_title(picture, "{name}: test pattern")
      == (pattern.trim(), "A white dot belongs in each ring")
    discs.add(pattern)
  }

  // If two were alike, one could stand in for the other.
  expect discs.size == 6
}
