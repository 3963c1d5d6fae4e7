// Finds where a polynomial changes sign. Its coefficients are listed from the constant term up.

fn is_positive_at(coefficients: [F64], x: F64) -> Bool {
  var value = 0.0
  for coefficient in reverse coefficients { value = value * x + coefficient }
  value > 0.0
}

fn derivative(coefficients: [F64]) -> List<F64> {
  List.filled_by(coefficients.size - 1, power => F64(power + 1) * coefficients[power + 1])
}

// Returns the last float that still has the sign that `start` has.
fn bisect(coefficients: [F64], start: F64, end: F64) -> F64 {
  starts_positive = is_positive_at(coefficients, start)
  var low = start, high = end
  loop {
    middle = low + (high - low) / 2.0
    if not (low < middle < high) { return low }
    if is_positive_at(coefficients, middle) == starts_positive {
      low = middle
    } else {
      high = middle
    }
  }
}

// Returns, in order, each point from 0 to `end` after which the polynomial starts or stops being
// positive.
//
// Between two turning points it can only do that once, so the search goes from one to the next.
// Unlike a scan in even steps, that can't step over a narrow dip.
pub fn sign_changes(coefficients: [F64], end: F64) -> List<F64> {
  if coefficients.size <= 1 { return [] }

  var stops = sign_changes(derivative(coefficients), end)
  stops.push(end)

  var changes = List<F64>(), start = 0.0
  for stop in stops {
    if is_positive_at(coefficients, start) != is_positive_at(coefficients, stop) {
      changes.push(bisect(coefficients, start, stop))
    }

    start = stop
  }

  changes
}

test "all three roots of (x - 1)(x - 2)(x - 3) are found, as far as the end" {
  cubic = [-6.0, 11.0, -6.0, 1.0]
  expect sign_changes(cubic, 10.0).map(x => x.round_to(12)) == [1.0, 2.0, 3.0]
  expect sign_changes(cubic, 2.5).map(x => x.round_to(12)) == [1.0, 2.0]
}

expect sign_changes([1.0, 0.0, 0.0, 0.0], 10.0).is_empty()
