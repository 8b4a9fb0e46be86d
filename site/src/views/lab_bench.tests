import test_tabs { css, open_tab }
import ../helpers { skip_to }
import ../rules/calendar { march }
import ../rules/controls { Settings }
import ../rules/plant
import ../rules/settling
import ../rules/upsets

with test_tabs

test "a result is hidden until it's reported, and then plotted back at its sampling time" {
  set_time_limit(120s)
  tab = open_tab("/")
  tab.click("Lab")
  tab.type("Air", "0")
  skip_to(tab, march(9, 8))
  tab.click("Take an extra sample")
  expect tab.is_disabled("Take an extra sample")
  tab.type("Air", "60")
  expect tab.texts(css("td"))[..4]
    == ["Mar 9, 08:00", "Due Mar 11, 08:00", "Due Mar 12, 08:00", "Due Mar 14, 08:00"]

  skip_to(tab, march(11, 7))
  expect tab.count(css(`#ammonia .result[d^="M 200 "]`)) == 0
  expect tab.count(css(`#ammonia .awaited[d^="M 200 "]`)) == 1
  expect tab.is_visible("Due Mar 11, 08:00")

  // Not even the chart's scale gives it away.
  expect tab.texts(css("#ammonia .tick")) == ["8", "4"]

  tab.click("+1 hour")
  expect tab.count(css(`#ammonia .result.over[d^="M 200 "]`)) == 1
  expect tab.count(css(`.result[d^="M 200 "]`)) == 1
    and tab.count(css(`.awaited[d^="M 200 "]`)) == 2
  expect not tab.is_visible("Due Mar 11, 08:00")
  expect tab.texts(css("#ammonia .tick")) == ["28", "4"]
  expect tab.texts(css("#ammonia small")) == ["Sampled Mar 9"]
}

test "the chart and the table both give the water as it was when it was sampled" {
  var twin = plant.steady
  for hour in 0..10 { twin.run_hour(Settings {}, upsets.conditions_at([], hour)) }
  (ammonia, waste) = (twin.water.ammonia.round_to(1), twin.water.waste.round_to(1))
  bulkiness = settling.bulkiness(twin.solids.aerating).to_fixed(1)

  tab = open_tab("/")
  tab.click("Lab")
  expect tab.texts(css("td"))[24..] == [
    "Mar 1, 10:00",
    "{ammonia.to_fixed(1)} mg/L",
    "{bulkiness} mL/g",
    "{waste.to_fixed(1)} mg/L",
  ]
  expect tab.texts(css("#waste p > *"))
    == ["Uneaten waste", tab.texts(css("td"))[23], "Sampled Mar 2"]
  dot = "M 10 {(100.0 - waste / 24.0 * 100.0).round_to(1)} h 0"
  expect tab.attribute(css(`#waste .result[d^="M 10 "]`), "d") == dot
  expect ["ammonia", "bulkiness", "waste"].map(name => tab.count(css("#{name} .result")))
    == [5, 4, 2]
}

test "the microscope shows filaments only once the lab has reported them" {
  set_time_limit(120s)
  tab = open_tab("/")
  tab.click("Lab")
  tab.type("Air", "35")
  skip_to(tab, march(12, 9))
  expect tab.is_visible("The sludge on Mar 8") and tab.count(css(".filament")) < 6
  tab.click("+1 hour")
  expect tab.is_visible("The sludge on Mar 9") and tab.count(css(".filament")) > 12
}
