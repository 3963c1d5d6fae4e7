// Compares where the old inverse and the new tables place pixels. The old forward formula judges
// both.
import ./correction { Channel, Correction }
import ./old_lens { OldLens, Ray }

pub table Version | title: Str {
  old             | "Old inverse"
  new             | "New tables"
}

pub table Flaw | title: Str {
  error        | "pixel error"
  fringe       | "color fringe"
}

// The red, green and blue rays of one point of the picture, which should all be seen at `target`.
pub data Placement { target: F64, rays: List<Ray> }

pub fn place(correction: Correction, version: Version, target: F64) -> Placement {
  require 0.0 <= target <= correction.usable.view_radius

  Placement { target, rays: correction.channels.map(channel => aim(channel, version, target)) }
}

fn aim(channel: Channel, version: Version, target: F64) -> Ray {
  panel_radius = match version {
    :old => OldLens.inverse(channel.curve, target)
    :new => channel.table.panel_radius(target) else panic("every table covers the usable radius")
  }

  Ray.through(channel.curve, panel_radius)
}

// The error is how far the worst color is seen from the target, and the fringe is how far apart the
// colors are seen. Both are infinite if the old inverse lost a color altogether.
pub fn Placement.measure(self, flaw: Flaw) -> F64 {
  if not @rays.all(ray => ray.view.is_finite()) { return F64.infinity() }

  [innermost, _, outermost] =
    @rays.map(ray => ray.view).sorted() else panic("there are three colors")
  match flaw {
    :error => max(outermost - @target, @target - innermost)
    :fringe => outermost - innermost
  }
}

const survey_steps = 2000

// One version's placements, in even steps from the center to the usable radius.
pub type Survey { pub readonly placements: List<Placement> }

pub fn Survey.new(correction: Correction, version: Version) -> Survey {
  placements = List.filled_by(survey_steps + 1, step => {
    place(correction, version, correction.usable.view_radius * (F64(step) / F64(survey_steps)))
  })

  Survey { placements }
}

// Cuts the picture into rings of equal width, and returns the worst flaw in each, innermost first.
pub fn Survey.worst_by_ring(self, flaw: Flaw, ring_count: Int) -> List<F64> {
  require 1 <= ring_count <= survey_steps

  List.filled_by(ring_count, ring => {
    (first, last) = (ring * survey_steps / ring_count, (ring + 1) * survey_steps / ring_count)
    @placements[first + 1..=last].map(placement => placement.measure(flaw)).max()
      else panic("no ring is empty")
  })
}

// Returns the view radius up to which every surveyed pixel is within tolerance.
pub fn Survey.accurate_radius(self, tolerance: F64) -> F64 {
  var radius = 0.0
  for placement in @placements {
    if placement.measure(:error) > tolerance { break }
    radius = placement.target
  }

  radius
}

pub data Comparison { old: Survey, new: Survey }

pub fn compare(correction: Correction) -> Comparison {
  Comparison { old: Survey(correction, :old), new: Survey(correction, :new) }
}

pub fn Comparison.survey(self, version: Version) -> read Survey {
  match version {
    :old => @old
    :new => @new
  }
}
