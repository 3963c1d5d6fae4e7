// Draws the usable picture as the eye sees it. Each version has a row of discs: a map of its pixel
// errors, a map of its color fringes, and a test pattern.
import markup
import ./comparison { Comparison, Flaw, Survey, Version, place }
import ./correction { Correction }
import ./headset { Color }
import ./report

const disc_radius = 170.0
const ring_count = 170  // That's one for each unit of the disc's radius.
const dots_per_radius = 7

// Each shade is for flaws of at least so many pixels.
const shades: [(F64, Str); 10] = [
  (0.0, "#141a3c"),
  (0.01, "#1f2a63"),
  (0.03, "#34348a"),
  (0.1, "#62309a"),
  (0.3, "#932e8f"),
  (1.0, "#c23a73"),
  (3.0, "#e5574f"),
  (10.0, "#f78830"),
  (30.0, "#fbc13c"),
  (100.0, "#fdf5b0"),
]

table light(color: Color) -> Str {
  :red   => "#ff0000"
  :green => "#00ff00"
  :blue  => "#0030ff"
}

pub fn svg(correction: Correction, comparison: Comparison) -> Text {
  rows = Version.all.map(version => row(correction, version, comparison.survey(version)))
  picture: Html = """
    <svg xmlns="http://www.w3.org/2000/svg" width="1200" height="1020" viewBox="0 0 1200 1020"
      font-family="sans-serif" font-size="15" text-anchor="middle" fill="#e8eaf0">
    <rect width="1200" height="1020" fill="#24262d"/>
    <text x="600" y="42" font-size="21">{report.recommendation(correction)}</text>
    {rows}
    <g transform="translate(250 930)">{legend()}</g>
    </svg>

    """

  picture.xml()
}

fn row(correction: Correction, version: Version, survey: Survey) -> Html {
  var discs = Flaw.all.map(flaw => {
    worst = report.flaw_text(survey.worst_by_ring(flaw, 1)[0])
    labeled("{version.title}: {flaw.title}", "Worst, in pixels: {worst}", heat_map(survey, flaw))
  })

  pattern = test_pattern(correction, version)
  discs.push(labeled("{version.title}: test pattern", "A white dot belongs in each ring", pattern))

  var placed: Html = ""
  for column, disc in discs {
    (x, y) = (210 + 390 * column, 275 + 420 * Int(version))
    placed.add("<g transform='translate({x} {y})'>{disc}</g>\n")
  }

  placed
}

fn labeled(title: Str, caption: Str, disc: Html) -> Html {
  """
    <text y="-182" font-weight="bold">{title}</text>
    {disc}
    <text y="193" fill="#b4b9c6">{caption}</text>
    """
}

fn shade(pixels: F64) -> Str {
  (_, color) = shades.last_where(((least, _)) => least <= pixels) else panic("no flaw is negative")
  color
}

// The lens is round, so a flaw depends only on the radius. Each disc covers the middle of the last.
fn heat_map(survey: Survey, flaw: Flaw) -> Html {
  var discs: Html = "", outer_shade: Str = ""
  for ring, worst in reverse survey.worst_by_ring(flaw, ring_count) {
    if shade(worst) == outer_shade { continue }
    outer_shade = shade(worst)
    discs.add("<circle r='{ring + 1}' fill='{outer_shade}'/>")
  }

  discs
}

fn test_pattern(correction: Correction, version: Version) -> Html {
  var pattern: Html = "<circle r='{disc_radius}' fill='#000'/>"
  for down in -dots_per_radius..=dots_per_radius {
    for across in -dots_per_radius..=dots_per_radius {
      share = F64(across).hypot(F64(down)) / F64(dots_per_radius)
      if share < 1.0 {
        pattern.add(dot(correction, version, share, F64(down).atan2(F64(across))))
      }
    }
  }

  pattern
}

// Draws a ring at this share of the usable radius, and each color of its dot where that is seen.
fn dot(correction: Correction, version: Version, share: F64, angle: F64) -> Html {
  rim = correction.usable.view_radius
  var marks: Html = "<circle cx='{offset(share)}' r='6' fill='none' stroke='#555b69'/>"
  for at, ray in place(correction, version, rim * share).rays {
    if not (ray.view.abs() <= rim) { continue }  // It's seen outside the disc, or not at all.

    (x, fill) = (offset(ray.view / rim), light(correction.channels[at].color))
    marks.add("<circle cx='{x}' r='3' fill='{fill}' style='mix-blend-mode:screen'/>")
  }

  "<g transform='rotate({angle.to_degrees().round_to(2)})'>{marks}</g>\n"
}

fn offset(share: F64) -> F64 { (share * disc_radius).round_to(2) }

fn legend() -> Html {
  var swatches: Html = "<text x='350' y='62' fill='#b4b9c6'>Pixels of error or fringe</text>"
  for at, (least, color) in shades {
    swatches.add("<rect x='{70 * at}' width='70' height='18' fill='{color}'/>")
    swatches.add("<text x='{70 * at}' y='38'>{least}</text>")
  }

  swatches
}
