import test_tabs { css, open_tab }
import ./tests/helpers/page { facts }

with test_tabs

test "the page opens on an invented race, with its slowest bird chosen" {
  tab = open_tab("/")
  expect tab.texts(css("h1")) == ["Noyon to Berlaar"]
  expect facts(tab) == ["207.4 km", "08h15", "9 of 9"]
  expect tab.count(css(".chart .seen")) == 9
  expect tab.texts(css(".name.chosen")) == ["Den Bonten"]
}

test "another race starts afresh, even if it has fewer birds" {
  tab = open_tab("/")
  tab.click(css(".birds button", text: "Zwartje"))
  expect tab.texts(css(".name.chosen")) == ["Zwartje"]
  tab.click("Quiévrain")
  expect tab.count(css(".chart .seen")) == 6
  expect tab.texts(css(".name.chosen")) == ["Den Dikke"]
}

test "the page fits a phone, with the figures right under the chart" {
  set_time_limit(120s)
  tab = open_tab("/")
  tab.resize(360, 800)
  expect not tab.overflows_horizontally(css("html"))
  expect tab.bounding_box(css(".breakdown")).y < tab.bounding_box(css(".map")).y
}

test "random use doesn't break the page" {
  set_time_limit(120s)
  open_tab("/").run_random_steps(60)
}
