// Rounds the three tables for --decimals, and refuses them if that would break one of their rules.
import ./correction { Channel, Correction }
import ./headset { Color, Headset }
import ./lookup { Entry, Table }
import ./old_lens { Curve, Positive, Ray }
import ./radii { printed_radius }
import ./slopes

// How many digits a rounded radius has after the point.
pub type Decimals = Int where 0 <= it <= 9

// Each reason to refuse a rounded table. `round_table` finds the first two, and `check_rim` the
// rest.
pub table Damage   | message: LogLine {
  not_increasing   | "wouldn't be strictly increasing"
  out_of_tolerance | "would be out of tolerance"
  too_short        | "would end inside the usable radius"
  past_edge        | "would light the usable radius off the panel"
  past_fold        | "would light the usable radius past its fold"
}

pub type RoundedTables { pub readonly decimals: Decimals, pub readonly tables: [Table; 3] }

pub data TooFewDecimals { decimals: Decimals, color: Color, damage: Damage }

pub spec fn is_rounding_of(rounded: Table, exact: Table, decimals: Decimals) -> Bool {
  identical(rounded.curve, exact.curve)
    and rounded.tolerance == exact.tolerance
    and rounded.entries.size == exact.entries.size
    and every at in 1..rounded.entries.size {
      is_rounded_entry(rounded.entries[at], exact.entries[at], decimals)
    }
}

pub spec fn is_rounded_entry(rounded: Entry, exact: Entry, decimals: Decimals) -> Bool {
  rounded.target == round_radius(exact.target, decimals)
    and rounded.ray.panel == round_radius(exact.ray.panel, decimals)
}

// The table covers the view radius `rim`, and lights it on the panel and not past a fold.
pub spec fn lights_safely(headset: Headset, channel: Channel, rounded: Table, rim: F64) -> Bool {
  rounded.panel_radius(rim) is some(lit)
    and headset.fits_circle(lit)
    and (if channel.fold is some(fold) { lit <= fold.panel })
}

pub fn RoundedTables.build(
  headset: Headset,
  correction: Correction,
  decimals: Decimals,
) -> RoundedTables {
  claim if succeeds { result.decimals == decimals }
  claim if succeeds {
    every at, channel in correction.channels {
      is_rounding_of(result.tables[at], channel.table, decimals)
    }
  }

  claim if succeeds {
    printed = printed_radius(correction.usable.view_radius)
    every at, channel in correction.channels {
      lights_safely(headset, channel, result.tables[at], printed)
    }
  }

  // The exact usable radius won't do. It's often an entry's own, so even the ninth decimal of that
  // entry could put it off the panel.
  rim = printed_radius(correction.usable.view_radius)
  red = round_channel(headset, correction.channels[0], decimals, rim)
  green = round_channel(headset, correction.channels[1], decimals, rim)
  blue = round_channel(headset, correction.channels[2], decimals, rim)
  RoundedTables { decimals, tables: [red, green, blue] }
}

fn round_channel(headset: Headset, channel: Channel, decimals: Decimals, rim: F64) -> Table {
  {
    rounded = round_table(channel.table, decimals)
    check_rim(headset, channel, rounded, rim)
    rounded
  } catch damage {
    fail TooFewDecimals { decimals, color: channel.color, damage }
  }
}

// Returns the table as it reads back once each radius is written with this many decimals. Fails
// with the `Damage` if that breaks one of a table's rules.
fn round_table(exact: Table, decimals: Decimals) -> Table {
  claim if succeeds { is_rounding_of(result, exact, decimals) }

  var rounded = exact.center_only()
  for at in 1..exact.entries.size {
    invariant rounded.entries.size == at

    previous = rounded.last()
    next = Entry {
      target: round_radius(exact.entries[at].target, decimals),
      ray: Ray.through(exact.curve, round_radius(exact.entries[at].ray.panel, decimals)),
    }

    if not previous.precedes(next) { fail Damage.not_increasing }
    is_accurate = next.ray.view.is_near(next.target, exact.tolerance)
      and are_peaks_within(exact.curve, previous, next, exact.tolerance)
    if not is_accurate { fail Damage.out_of_tolerance }
    rounded.push(next)
  }

  rounded
}

// This goes through the text, so that the number that's checked is the one that's saved.
fn round_radius(radius: F64, decimals: Decimals) -> F64 {
  radius.to_fixed(decimals).to_float() else panic("a table's radii are finite")
}

// Between two entries, the error peaks where the curve is as steep as the line that joins them.
// Unlike the probes that build a table, this keeps no margin, so it refuses no line that's within
// tolerance.
fn are_peaks_within(curve: Curve, inner: Entry, outer: Entry, tolerance: Positive) -> Bool {
  slope = (outer.target - inner.target) / (outer.ray.panel - inner.ray.panel)
  peaks = find_slope(curve, slope, outer.ray.panel).filter(peak => peak > inner.ray.panel)
  peaks.all(peak => {
    target = inner.target + slope * (peak - inner.ray.panel)
    Ray.through(curve, peak).view.is_near(target, tolerance)
  })
}

// Returns each panel radius within `panel_radius` where the curve's slope passes through `slope`.
fn find_slope(curve: Curve, slope: F64, panel_radius: F64) -> List<F64> {
  slopes.sign_changes(curve, slopes.minus(curve, slope), panel_radius)
}

// The table is increasing, so nothing inside the view radius `rim` is lit further out than it is.
fn check_rim(headset: Headset, channel: Channel, rounded: Table, rim: F64) {
  lit = rounded.panel_radius(rim) else fail Damage.too_short
  if not headset.fits_circle(lit) { fail Damage.past_edge }
  if channel.fold is some(fold) and lit > fold.panel { fail Damage.past_fold }
}
