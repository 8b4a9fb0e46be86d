import test_tabs { css, open_tab }
import ../helpers { open_saved, start_shift }
import ../rules/calendar { march }
import ../rules/plays { play }

const unfelt = "The gauges haven't felt that change yet. Go on an hour, and look again."

test "taking a tip moves its control, and the tip goes" with test_tabs {
  tab = open_tab("/")
  expect tab.texts(css(".mentor li")) == ["Nothing needs changing just now. Let the clock run."]
  tab.type("Sludge removal", "30")
  tab.type("Air", "20")
  tab.click("+1 hour")
  tab.click("Lower sludge removal to 12% a day")
  expect tab.value("Sludge removal") == "12" and tab.value("Air") == "20"
  tab.click("Raise the air to 60%")
  expect tab.texts(css(".mentor li")) == [unfelt]
}

test "settings that have been felt are to be held while a gauge is out of range" with test_tabs {
  tab = open_saved(play(:first_storm, [(march(9, 2), :return_flow, 600)], march(10, 5)))
  expect tab.texts(css(".mentor li")) == ["Hold these settings, and watch how the gauges answer."]
}

test "a setting isn't approved before the gauges have felt it" with test_tabs {
  tab = open_tab("/")
  start_shift(tab, "The failed blower")
  tab.type("Air", "0")
  expect tab.texts(css(".mentor li")) == [unfelt]
  tab.type("Air", "60")
  expect tab.texts(css(".mentor li")) == ["Nothing needs changing just now. Let the clock run."]
  tab.type("Air", "0")
  tab.click("+1 hour")
  expect tab.texts(css(".mentor button")) == ["Raise the air to 60%"]
}
