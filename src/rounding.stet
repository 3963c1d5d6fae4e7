// The three tables with fewer decimals. They're kept only if the usable radius still suits them.
import ./correction { Channel, Correction }
import ./headset { Color, Headset }
import ./lookup { Damage, Decimals, Table }
import ./report

pub type RoundedTables { pub readonly decimals: Decimals, pub readonly tables: [Table; 3] }

pub data TooFewDecimals { decimals: Decimals, color: Color, damage: Damage }

// The table covers the view radius `rim`, and lights it on the panel and not past a fold.
pub spec fn lights_safely(headset: Headset, channel: Channel, rounded: Table, rim: F64) -> Bool {
  rounded.panel_radius(rim) is some(lit)
    and headset.fits_circle(lit)
    and (if channel.fold is some(fold) { lit <= fold.panel })
}

pub fn RoundedTables.build(
  headset: Headset,
  correction: Correction,
  decimals: Decimals,
) -> RoundedTables {
  claim if succeeds { result.decimals == decimals }
  claim if succeeds {
    every at, channel in correction.channels {
      result.tables[at].is_rounding_of(channel.table, decimals)
    }
  }

  claim if succeeds {
    printed = report.printed_radius(correction.usable.view_radius)
    every at, channel in correction.channels {
      lights_safely(headset, channel, result.tables[at], printed)
    }
  }

  // The exact usable radius won't do. It's often an entry's own, so even the ninth decimal of that
  // entry could put it off the panel.
  rim = report.printed_radius(correction.usable.view_radius)
  red = round_channel(headset, correction.channels[0], decimals, rim)
  green = round_channel(headset, correction.channels[1], decimals, rim)
  blue = round_channel(headset, correction.channels[2], decimals, rim)
  RoundedTables { decimals, tables: [red, green, blue] }
}

fn round_channel(headset: Headset, channel: Channel, decimals: Decimals, rim: F64) -> Table {
  {
    rounded = channel.table.rounded(decimals)
    check_rim(headset, channel, rounded, rim)
    rounded
  } catch damage {
    fail TooFewDecimals { decimals, color: channel.color, damage }
  }
}

// The table is increasing, so nothing inside the view radius `rim` is lit further out than it is.
fn check_rim(headset: Headset, channel: Channel, rounded: Table, rim: F64) {
  lit = rounded.panel_radius(rim) else fail Damage.too_short
  if not headset.fits_circle(lit) { fail Damage.past_edge }
  if channel.fold is some(fold) and lit > fold.panel { fail Damage.past_fold }
}
