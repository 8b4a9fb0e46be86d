import ./calendar { date, march }
import ./plays { play }

fn results(pairs: [(Size, Size)]) -> List<Point> {
  pairs.map(((taken, value)) => Point { taken, value })
}

test "a streak begins just over the limit, and ends at it" {
  points = results([(10, 41), (11, 90), (34, 40), (58, 39), (59, 41)])
  expect turns(:ammonia, points) == results([(10, 41), (34, 40), (59, 41)])
  expect turns(:waste, points) == [] and turns(:ammonia, []) == []
}

test "a streak is explained again 72 hours after its last explanation, and a new one at once" {
  points = results([(10, 50), (81, 50), (82, 50), (153, 50), (160, 50), (161, 40), (162, 41)])
  expect failures(:ammonia, points).map(failure => (failure.point.taken, failure.is_later))
    == [(10, false), (82, true), (160, true), (162, false)]
}

fn listed(run: Run) -> List<Text> {
  to_explain(run).map(failure => {
    "{failure.assay.name} {date(failure.point.taken)}{if failure.is_later { " again" } else { "" }}"
  })
}

test "failures are listed as they're reported, and then in the table's order" {
  expect listed(play(:blower, [], march(12, 9))) == []
  expect listed(play(:blower, [], march(12, 10))) == ["ammonia Mar 10"]

  var run = play(:blower, [], march(22, 8))
  in_time: List<Text> = [
    "ammonia Mar 10",
    "bulkiness Mar 11",
    "ammonia Mar 13 again",
    "waste Mar 10",
    "bulkiness Mar 14 again",
    "bulkiness Mar 17 again",
    "ammonia Mar 19",
  ]
  expect listed(run) == in_time
  run.wait_for_lab()
  expect listed(run) == in_time + ["waste Mar 18"]
}
