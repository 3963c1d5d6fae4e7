// Builds a table for each color, and recommends the viewing radius that all three can fill.
import ./folds
import ./headset { Color, Headset }
import ./lookup { Table }
import ./old_lens { Curve, Positive, Ray }

// One color's correction. Its table ends at its fold, or else at the panel's corner.
pub type Channel {
  pub readonly color: Color,
  pub readonly curve: Curve,
  pub readonly edge: Ray,  // It's lit at the panel's nearest edge.
  pub readonly fold: Ray?,
  pub readonly table: Table,
}
  claim identical(@table.curve, @curve) and identical(@edge.curve, @curve)
  claim if @fold is some(fold) {
    @table.last().ray.panel == fold.panel and @table.last().target == fold.view
  }

  claim if @fold is none { @edge.panel < @table.last().ray.panel }
  claim if 0.0 < @edge.view < @table.last().target { @stays_on_panel(@edge.view) }

pub type Obstacle = panel_edge | fold

// How far out a color can be used, and what stops it there.
pub data Limit { view_radius: F64, color: Color, obstacle: Obstacle }

pub type Correction { pub readonly channels: [Channel; 3], pub readonly usable: Limit }
  claim @channels[0].color is :red and @channels[1].color is :green and @channels[2].color is :blue

  // The usable radius never extends past a detected fold.
  claim every channel in @channels {
    if channel.fold is some(fold) { @usable.view_radius <= fold.view }
  }

  // There is a usable picture, and no color is missing from it.
  claim @usable.view_radius > 0.0
  claim every channel in @channels { @usable.view_radius <= channel.table.last().target }

  // All of the usable picture is lit on the panel.
  claim every channel in @channels {
    channel.is_level_past_edge() or channel.stays_on_panel(@usable.view_radius)
  }

  // Every color allows the usable radius, and it couldn't be larger: the color that it names is
  // stopped just there, by the obstacle that it names.
  claim every channel in @channels { channel.allows(@usable.view_radius) }
  claim @channels[Int(@usable.color)].is_stopped_by(@usable.obstacle, @usable.view_radius)

// The rule for the usable radius in README.md. The 98% is written out, so that these don't share a
// slip with the code. "Not beyond" is for a C formula whose answer at the edge isn't a number.
pub spec fn Channel.allows(self, view_radius: F64) -> Bool {
  view_radius <= @table.last().target
    and (if @fold is some(fold) { view_radius <= fold.view * 0.98 })
    and (if @reaches_edge() { not (view_radius > @edge.view) })
}

// A table with no fold ends at the corner, which only comes first if the C formula sees it no
// further out than the edge.
pub spec fn Channel.is_stopped_by(self, obstacle: Obstacle, view_radius: F64) -> Bool {
  match obstacle {
    :fold => @fold is some(fold) and view_radius == fold.view * 0.98
    :panel_edge => (@reaches_edge() and view_radius == @edge.view)
      or (@fold is none and view_radius == @table.last().target)
  }
}

pub spec fn Channel.reaches_edge(self) -> Bool {
  if @fold is some(fold) { @edge.panel < fold.panel } else { true }
}

pub spec fn Channel.stays_on_panel(self, up_to: F64) -> Bool {
  every view_radius: F64 {
    if view_radius <= up_to and @table.panel_radius(view_radius) is some(lit) { lit <= @edge.panel }
  }
}

// Rounding can do this to a fold that's a hair past the edge. The table then has no room for an
// entry at the edge, and it's the fold's margin that keeps the picture on the panel.
pub spec fn Channel.is_level_past_edge(self) -> Bool {
  @reaches_edge() and not (@edge.view < @table.last().target)
}

// 64-bit floats can't hold this color's curve to the tolerance.
pub data Unsolvable { color: Color }

// The share of a fold's view radius that's usable. Closer to the fold the curve is so level that a
// small error in a coefficient would put the picture's rim beyond it.
const usable_share_of_fold = 0.98

// The channel has its own color's curve, and this panel's edge.
pub spec fn Channel.belongs_to(self, headset: Headset) -> Bool {
  identical(@curve, headset.curve(@color)) and @edge.panel == headset.edge_radius()
}

// The channel's fold is what a search of its curve found, out to `panel_radius`. If that found
// nothing, the table goes just as far as the search did.
pub spec fn Channel.was_searched_to(self, panel_radius: F64) -> Bool {
  (@fold is not none or @table.last().ray.panel == panel_radius)
    and any folds.find_first(curve, radius) returned found {
      identical((curve, radius, found), (@curve, panel_radius, @fold))
    }
}

pub fn Correction.build(headset: Headset, tolerance: Positive) -> Correction {
  claim if succeeds {
    every channel in result.channels { channel.was_searched_to(headset.corner_radius()) }
  }

  claim if succeeds {
    every channel in result.channels {
      channel.belongs_to(headset) and channel.table.tolerance == tolerance
    }
  }

  red = Channel.build(headset, :red, tolerance)
  green = Channel.build(headset, :green, tolerance)
  blue = Channel.build(headset, :blue, tolerance)

  usable = tighter(tighter(red.limit(), green.limit()), blue.limit())

  // A smaller radius has too few digits to keep the rim apart from a fold or the corner.
  if not (usable.view_radius >= F64.smallest_normal()) { fail Unsolvable { color: usable.color } }
  Correction { channels: [red, green, blue], usable }
}

fn Channel.build(headset: Headset, color: Color, tolerance: Positive) -> Channel {
  claim if succeeds { result.color == color and result.belongs_to(headset) }
  claim if succeeds { result.was_searched_to(headset.corner_radius()) }
  claim if succeeds { result.table.tolerance == tolerance }

  curve = headset.curve(color)
  corner = Ray.through(curve, headset.corner_radius())
  if not corner.view.is_finite() { fail Unsolvable { color } }

  fold = folds.find_first(curve, corner.panel)
  edge = Ray.through(curve, headset.edge_radius())
  end = fold else corner
  table = Table.build(curve, end, tolerance, via: edge) catch lookup.BeyondPrecision(_) {
    fail Unsolvable { color }
  }

  Channel { color, curve, edge, fold, table }
}

fn Channel.limit(self) -> Limit {
  claim result.color == @color and @allows(result.view_radius)
  claim @is_stopped_by(result.obstacle, result.view_radius)

  end = @table.last()
  limit = if @fold is none {
    Limit { view_radius: end.target, color: @color, obstacle: :panel_edge }
  } else {
    prove end.target * usable_share_of_fold <= end.target by bits
    Limit { view_radius: end.target * usable_share_of_fold, color: @color, obstacle: :fold }
  }

  // An edge that's beyond the fold may be seen near the center again, but it's no obstacle.
  if @edge.panel < end.ray.panel and @edge.view < limit.view_radius {
    return Limit { view_radius: @edge.view, color: @color, obstacle: :panel_edge }
  }

  limit
}

fn tighter(first: Limit, second: Limit) -> Limit {
  if second.view_radius < first.view_radius { second } else { first }
}
