import test_tabs { css, wait }
import ../helpers { hour_shown, open_saved, skip_to }
import ../rules/calendar { march }
import ../rules/plays { play }

with test_tabs

const pointer = "“Why the lab failed”, below, traces it to its cause."

test "the clock stops for a streak's first result, and not for its next" {
  set_time_limit(120s)
  tab = open_saved(play(:blower, [], march(12, 9)))
  expect tab.count(css(".over_limit")) == 0
  tab.click("Run")
  wait(5s)
  expect tab.texts(css("#now, .breaking strong, .breaking span")) == [
    "Fri Mar 12, 10:00",
    "Ammonia is over its limit",
    "The sample of Mar 10, 10:00 had 13.1 mg/L, against a limit of 4.0. {pointer}",
  ]

  skip_to(tab, march(13, 9))
  tab.click("Run")
  wait(300ms)
  expect hour_shown(tab) == march(13, 11) and tab.is_visible("Pause")
}

test "the clock stops for the result that ends a streak, and two can come at once" {
  tab = open_saved(play(:blower, [], march(18, 8)))
  tab.click("+1 day")
  expect tab.texts(css("#now, .breaking strong, .breaking span")) == [
    "Thu Mar 18, 10:00",
    "Ammonia is back within its limit",
    "The sample of Mar 16, 10:00 had 3.6 mg/L, against a limit of 4.0.",
    "Uneaten waste is back within its limit",
    "The sample of Mar 13, 10:00 had 10.4 mg/L, against a limit of 12.0.",
  ]
}

test "an extra sample can begin a streak, and then the routine one is no news" {
  var run = play(:blower, [], march(9, 19))
  run.take_sample()
  run.advance_to(march(11, 17))
  tab = open_saved(run)
  tab.click("+1 day")
  expect tab.texts(css("#now, .breaking span")) == [
    "Thu Mar 11, 19:00",
    "The sample of Mar 9, 19:00 had 10.2 mg/L, against a limit of 4.0. {pointer}",
  ]
  tab.click("+1 day")
  expect tab.texts(css("#now, .breaking strong"))
    == ["Fri Mar 12, 12:00", "The discharge grew cloudier"]
}

test "a result that comes as the shift ends is announced, and the late ones aren't" {
  var run = play(:first_storm, [(march(10, 20), :air, 10)], march(11, 8))
  run.take_sample()
  run.advance_to(march(13, 7))
  tab = open_saved(run)
  tab.click("+1 hour")
  expect tab.texts(css(".bulletin strong")) == ["Ammonia is over its limit"]
  tab.click("Wait for the lab")
  expect tab.count(css(".bulletin")) == 0 and tab.count(css("#waste .over")) > 0
}
