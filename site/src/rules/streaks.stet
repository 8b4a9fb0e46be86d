// Streaks of lab results that are over their limit, one after another.
import ./lab { Assay, Point }

// The results that begin a streak, and those that end one. The points are in sampling order.
pub fn turns(assay: Assay, points: [Point]) -> List<Point> {
  claim every point in result { points.has(point) }

  // No result is on the other side of the limit from the one before it, and goes unannounced.
  claim every i, point in points {
    if (point.value > assay.limit) != (i > 0 and points[i - 1].value > assay.limit) {
      result.has(point)
    }
  }

  var found = List<Point>(), was_over = false
  for point in points {
    is_over = point.value > assay.limit
    if is_over != was_over { found.push(point) }
    was_over = is_over
  }

  found
}
