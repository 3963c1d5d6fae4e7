import ./headset { Distortion, Headset }
import ./samples { flat, headset_of, pincushion }

fn seen_at(target: F64, views: [F64]) -> Placement {
  Placement { target, rays: views.map(view => Ray.through(flat, view)) }
}

test "the error is the worst color's, and the fringe is their spread" {
  (views, error, fringe) = each(
    ([101.0, 97.0, 100.0], 3.0, 4.0),
    ([105.0, 105.0, 105.0], 5.0, 0.0),
    ([100.0, -100.0, 100.0], 200.0, 200.0),
    ([100.0, F64.nan(), 100.0], F64.infinity(), F64.infinity()),
  )

  placement = seen_at(100.0, views)
  expect placement.measure(:error) == error and placement.measure(:fringe) == fringe
}

test "one bad pixel counts in its own ring, and ends the accurate radius" {
  var placements = List.filled_by(survey_steps + 1, step => seen_at(F64(step), [F64(step); 3]))
  placements[1000] = seen_at(1000.0, [1007.0; 3])
  survey = Survey { placements }
  expect survey.worst_by_ring(:error, 4) == [0.0, 7.0, 0.0, 0.0]
  expect survey.accurate_radius(1.0) == 999.0 and survey.accurate_radius(7.0) == 2000.0
}

test "the new tables hold to the rim, where the old inverse drifts and fringes" {
  headset = Headset { ..headset_of(pincushion), blue: Distortion { k1: 0.25, k2: 0.3 } }
  correction = Correction.build(headset, 0.05)
  comparison = compare(correction)

  expect comparison.new.accurate_radius(0.05) == correction.usable.view_radius
  expect comparison.new.worst_by_ring(:fringe, 1)[0] <= 0.1
  expect comparison.old.accurate_radius(0.05) < 600.0
  expect comparison.old.worst_by_ring(each(Flaw.all), 1)[0] > 10.0
}
