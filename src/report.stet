// The summary that the command prints.
import unicode
import ./comparison { Comparison, Flaw, Version }
import ./correction { Correction }
import ./radii { radius_text }

const ring_count = 10

pub fn summary(correction: Correction, comparison: Comparison, tolerance: F64) -> Text {
  old_radius = comparison.old.accurate_radius(tolerance)
  """
    {recommendation(correction)}
    The old inverse is within {tolerance} px up to {radius_text(old_radius)} px.

    {channel_table(correction)}
    The worst in each ring, in pixels:
    {ring_table(correction, comparison)}
    """
}

pub fn recommendation(correction: Correction) -> Text {
  usable = correction.usable
  half_angle = usable.view_radius.atan2(correction.channels[0].curve.focal_length)
  degrees = (2.0 * half_angle).to_degrees().to_fixed(1)
  reason = match usable.obstacle {
    :panel_edge => "where {usable.color.name} meets the panel's edge"
    :fold => "just short of the fold in {usable.color.name}"
  }

  "Usable viewing radius: {radius_text(usable.view_radius)} px ({degrees}° across), {reason}."
}

fn channel_table(correction: Correction) -> Text {
  var rows: List<List<Text>> = [["Color", "Entries", "Table covers", "Fold"]]
  for channel in correction.channels {
    rows.push([
      channel.color.name,
      "{channel.table.entries.size}",
      "{radius_text(channel.table.last().target)} px",
      if channel.fold is some(fold) {
        "at panel radius {radius_text(fold.panel)} px"
      } else {
        "none"
      },
    ])
  }

  unicode.format_table(rows, [:left, :right, :right])
}

fn ring_table(correction: Correction, comparison: Comparison) -> Text {
  var rows: List<List<Text>> = [["Out to"]]
  for ring in 1..=ring_count {
    rows.push([radius_text(correction.usable.view_radius * (F64(ring) / F64(ring_count)))])
  }

  for flaw in Flaw.all {
    for version in Version.all {
      rows[0].push("{version.name} {flaw.name}")
      for ring, worst in comparison.survey(version).worst_by_ring(flaw, ring_count) {
        rows[ring + 1].push(flaw_text(worst))
      }
    }
  }

  unicode.format_table(rows, [unicode.Align.right; 5])
}

pub fn flaw_text(pixels: F64) -> Text {
  if pixels < 1e6 { pixels.to_fixed(3) } else { "lost" }
}

expect [0.0126, 1e40, F64.infinity()].map(flaw_text) == ["0.013", "lost", "lost"]
