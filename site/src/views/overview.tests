import test_tabs { BrowserTab, css, open_tab, role, wait }
import ../helpers { choose, sail }

with test_tabs

fn column(number: Int) -> Text { ".waterline li:nth-child({number})" }

test "the figures add up to the data on hand" {
  tab = open_tab("/")
  expect tab.texts(css("h1")) == ["14 days to Santos"]
  expect tab.is_visible("Mon 1 Mar · 750 MB on hand")
  expect tab.texts(css(".overview dd")) == [
    "345 MB", "All 105 min covered", "47.4 MB", "3 messages",
    "282.6 MB", "56 min of video calls", "75 MB", "15 min of video calls",
  ]

  choose(tab, "Recognition Day", "full")
  tab.click("Go ahead anyway")
  expect tab.texts(css(".overview dd"))[..4]
    == ["280 MB", "Only 92 of 105 min", "467.4 MB", "4 messages"]
  expect tab.count(css("{column(12)} .short")) == 1
}

test "the chart falls as data is used, and as vouchers expire" {
  tab = open_tab("/")
  expect tab.count(css(".waterline li")) == 15
  expect tab.count(css(".waterline .float svg")) == 2 and tab.count(css("{column(15)} svg")) == 1
  labels = [1, 3, 4, 5, 10, 15].map(n => tab.attribute(css(column(n)), "aria-label") else "")
  expect labels == [
    "Mon 1 Mar: 750 MB, with 345 MB for calls.",
    "Wed 3 Mar: 709.6 MB, with 345 MB for calls. It’s the day of your call with Liza.",
    "Thu 4 Mar: 609.6 MB, with 245 MB for calls.",
    "Fri 5 Mar: 550 MB, with 245 MB for calls.",
    "Wed 10 Mar: 300 MB, with 225 MB for calls.",
    "Mon 15 Mar: 75 MB, with 0 MB for calls.",
  ]
}

fn height(tab: BrowserTab, selector: Str) -> F64 { tab.bounding_box(css(selector)).height }

test "the chart is drawn to scale" {
  tab = open_tab("/")
  full = height(tab, "{column(1)} .water")
  expect (height(tab, "{column(1)} .fill-calls") / full - 345.0 / 750.0).abs() < 0.01
  expect (height(tab, "{column(1)} .fill-expiring") / full - 282.6 / 750.0).abs() < 0.01
  expect (height(tab, "{column(10)} .water") / full - 300.0 / 750.0).abs() < 0.01
}

fn tip_after(tab: BrowserTab, key: Str) -> List<Text> {
  tab.press(key)
  wait(1s)
  tab.texts(role(:tooltip))
}

test "each day's figures can be read with the keyboard, and the chart is one stop for Tab" {
  tab = open_tab("/")
  tab.focus("Voyage settings")
  expect tip_after(tab, "tab") == ["Mon 1 Mar: 750 MB, with 345 MB for calls."]
  expect tip_after(tab, "right") == ["Tue 2 Mar: 747.6 MB, with 345 MB for calls."]
  expect tip_after(tab, "end") == ["Mon 15 Mar: 75 MB, with 0 MB for calls."]
  expect tip_after(tab, "left") == ["Sun 14 Mar: 75 MB, with 0 MB for calls."]
  tab.press("tab")
  expect tab.is_focused("Sail on a day")

  // The chart is now too short to have the column that he left.
  sail(tab, 3)
  tab.focus("Voyage settings")
  expect tip_after(tab, "tab") == ["Mon 15 Mar: 75 MB, with 0 MB for calls."]
}
