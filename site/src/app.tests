import test_tabs { css, open_tab, wait }

with test_tabs

test "the clock moves only when it's told to, at the chosen speed" {
  tab = open_tab("/")
  wait(5s)
  expect tab.texts(css("#now, #left")) == ["Mon Mar 8, 08:00", "5 days left"]
  tab.click("+1 hour")
  tab.type("Speed", "Slow")
  tab.click("Run")
  wait(2200ms)
  tab.click("Pause")
  wait(5s)
  expect tab.texts(css("#now")) == ["Mon Mar 8, 13:00"]
}

test "the picture follows the controls" {
  tab = open_tab("/")
  expect tab.count(css(".bubble")) == 36 and tab.count(css(".fish")) == 3
  expect tab.count(css(".pipe.removal .stream")) == 1
  tab.type("Air", "0")
  tab.type("Return flow", "900")
  tab.type("Sludge removal", "0")
  expect tab.texts(css(".slider strong")) == ["0%", "900 m³/h", "0% a day"]

  tab.click("+1 day")
  expect tab.count(css(".bubble, .fish, .pipe.removal .stream")) == 0
  expect tab.attribute(css(".pipe.return .stream"), "stroke-width") == "10"
}
