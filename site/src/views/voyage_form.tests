import test_tabs { css, open_tab }
import ../helpers { choice_text, question }

with test_tabs

test "a new rate changes the prices and what's reserved" {
  tab = open_tab("/")
  tab.click("Voyage settings")
  tab.type("Video, per minute", "2 MB")
  tab.type("Voice, per minute", "300 kB")
  tab.click("Save voyage")
  expect tab.texts(css(".overview dd"))[0] == "142 MB"
  expect choice_text(tab, "Recognition Day", "full")[1..]
    == ["210 min of calling", "From spare data"]
}

test "a rate of nothing is refused, and one that the vouchers can't bear gives a warning" {
  tab = open_tab("/")
  tab.click("Voyage settings")
  tab.type("Video, per minute", "0")
  tab.click("Save voyage")
  expect tab.is_visible("Write a size, such as 12.5 MB or 1 GB.")
  tab.type("Video, per minute", "10")
  tab.click("Save voyage")
  expect question(tab).contains("Bea on Fri 12 Mar would lose 15 min")
}

test "a new voyage has the rates that he gave, and saving it as it is changes nothing" {
  tab = open_tab("/")
  tab.click("Start my own")
  tab.type("Next port", "Durban")
  tab.type("Day you arrive", "2027-03-11")
  tab.type("Video, per minute", "8")
  tab.type("Voice, per minute", "0.7")
  tab.click("Save voyage")
  tab.click("Voyage settings")
  expect tab.value("Video, per minute") == "8 MB" and tab.value("Voice, per minute") == "0.7 MB"
  tab.click("Save voyage")
  expect not tab.is_visible("Save voyage") and tab.is_disabled("Undo")
}
