// Streaks of lab results that are over their limit, one after another.
import ./lab { Assay, Point }
import ./run { Run }

// A streak that drags on is explained again for a sample that's this many hours later.
const hours_to_next = 72

// The results that begin a streak, and those that end one. The points are in sampling order.
pub fn turns(assay: Assay, points: [Point]) -> List<Point> {
  claim every point in result { points.has(point) }

  // No result is on the other side of the limit from the one before it, and goes unannounced.
  claim every i, point in points {
    if (point.value > assay.limit) != (i > 0 and points[i - 1].value > assay.limit) {
      result.has(point)
    }
  }

  var found = List<Point>(), was_over = false
  for point in points {
    is_over = point.value > assay.limit
    if is_over != was_over { found.push(point) }
    was_over = is_over
  }

  found
}

// A result that gets an explanation. It's a later one if its streak has had one already.
pub data Failure { assay: Assay, point: Point, is_later: Bool } where point.value > assay.limit

pub spec fn Failure.is_reported(self, run: Run) -> Bool { run.reported(@assay).has(@point) }

// They're in the order that they were reported, and then in that of the lab's table.
pub fn to_explain(run: Run) -> List<Failure> {
  claim every failure in result { failure.is_reported(run) }

  // No failed result is three days past an explained one of its test.
  claim every assay: Assay {
    every point in run.reported(assay) {
      if point.value > assay.limit {
        any failure in result {
          failure.assay == assay and failure.point.taken <= point.taken < failure.point.taken + 72
        }
      }
    }
  }

  claim never panics

  Assay.all
    .flat_map(assay => failures(assay, run.reported(assay)))
    .sorted_by(failure => failure.assay.due(failure.point.taken))
}

fn failures(assay: Assay, points: [Point]) -> List<Failure> {
  claim every failure in result { failure.assay == assay and points.has(failure.point) }
  claim every point in points {
    if point.value > assay.limit {
      any failure in result {
        failure.point.taken <= point.taken < failure.point.taken + 72
      }
    }
  }

  // The sampling hour of this streak's latest explanation.
  var found = List<Failure>(), explained: Size? = none
  for point in points {
    if point.value <= assay.limit {
      explained = none
    } else if not (explained is some(hour) and hour <= point.taken < hour + hours_to_next) {
      found.push(Failure { assay, point, is_later: explained is not none })
      explained = point.taken
    }
  }

  found
}
