import test_tabs { BrowserTab, css, open_tab }
import ../helpers { open_saved, skip_to, start_shift }
import ../rules/calendar { march }
import ../rules/plays { bulking, play }

const unfelt = "The gauges haven't felt that change yet. Go on an hour, and look again."

const waste_out: List<Text> = [
  "The lab's latest sample is bulky with filaments, which need wasting out.",
  "Raise sludge removal to 15% a day",
]

fn removal_tip(tab: BrowserTab) -> List<Text> { tab.texts(css(".mentor .removal > *")) }

test "taking a tip moves its control, and the tip goes" with test_tabs {
  tab = open_tab("/")
  expect tab.texts(css(".mentor li")) == ["Nothing needs changing just now. Let the clock run."]
  tab.type("Sludge removal", "30")
  tab.type("Air", "20")
  tab.click("+1 hour")
  tab.click("Lower sludge removal to 12% a day")
  expect tab.value("Sludge removal") == "12" and tab.value("Air") == "20"
  tab.click("Raise the air to 60%")
  expect tab.texts(css(".mentor li")) == [unfelt]
}

test "settings that have been felt are to be held while a gauge is out of range" with test_tabs {
  tab = open_saved(play(:first_storm, [(march(9, 2), :return_flow, 600)], march(10, 5)))
  expect tab.texts(css(".mentor li")) == ["Hold these settings, and watch how the gauges answer."]
}

test "a setting isn't approved before the gauges have felt it" with test_tabs {
  tab = open_tab("/")
  start_shift(tab, "The failed blower")
  tab.type("Air", "0")
  expect tab.texts(css(".mentor li")) == [unfelt]
  tab.type("Air", "60")
  expect tab.texts(css(".mentor li")) == ["Nothing needs changing just now. Let the clock run."]
  tab.type("Air", "0")
  tab.click("+1 hour")
  expect tab.texts(css(".mentor button")) == ["Raise the air to 60%"]
}

test "a bulky result brings the tip to waste the sludge out, as it's reported" with test_tabs {
  tab = open_saved(bulking(removal: 12, until: march(12, 9)))
  expect removal_tip(tab) == []
  tab.click("+1 hour")
  expect tab.texts(css(".over_limit span"))[0].starts_with("The sample of Mar 9, 10:00 had 167.7 ")
  expect removal_tip(tab) == waste_out
  tab.click("Raise sludge removal to 15% a day")
  expect ["Air", "Return flow", "Sludge removal"].map(label => tab.value(label))
    == ["65", "600", "15"]
  expect removal_tip(tab) == []
}

test "a sample that settles well again brings the tip to go back to 12%" with test_tabs {
  tab = open_saved(bulking(removal: 12, until: march(12, 10)))
  tab.click("Raise sludge removal to 15% a day")
  skip_to(tab, march(14, 9))
  expect removal_tip(tab) == []
  tab.click("+1 hour")
  expect tab.texts(css(".within_limit span"))
    .has("The sample of Mar 11, 10:00 had 147.4 mL/g, against a limit of 150.0.")
  expect removal_tip(tab)
    == ["The lab's latest sample settles well again.", "Lower sludge removal to 12% a day"]
  tab.click("Lower sludge removal to 12% a day")
  expect tab.value("Sludge removal") == "12" and removal_tip(tab) == []
}

test "heavy removal of a bulky sludge is lowered only to 15%" with test_tabs {
  tab = open_saved(bulking(removal: 12, until: march(12, 10)))
  tab.type("Sludge removal", "14")
  expect removal_tip(tab) == waste_out
  tab.type("Sludge removal", "25")
  expect removal_tip(tab) == [
    "At this rate the sludge will become too young, and take weeks to recover.",
    "Lower sludge removal to 15% a day",
  ]
}

test "an extra sample brings that tip sooner, and a reload keeps it" with test_tabs {
  var run = play(:month, [], march(8, 20))
  run.take_sample()
  run.advance_to(march(9, 8))
  run.set(:air, 65)
  run.set(:return_flow, 600)
  run.set(:removal, 12)
  run.advance_to(march(11, 19))
  tab = open_saved(run)
  expect removal_tip(tab) == []
  tab.click("+1 hour")
  expect tab.texts(css(".over_limit span"))[0].starts_with("The sample of Mar 8, 20:00 had 162.5 ")
  expect removal_tip(tab) == waste_out
  tab.reload()
  expect removal_tip(tab) == waste_out
}
