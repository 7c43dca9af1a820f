import test_tabs { css, open_tab }
import ../helpers { choice_text, enter_message, pick_from_menu, question, status_of }

with test_tabs

test "a new message waits, with a guess at its smaller size" {
  tab = open_tab("/")
  tab.click("Add message")
  enter_message(tab, "Harvest", "0.12 GB")
  expect status_of(tab, "Harvest") == "Waiting"
  expect choice_text(tab, "Harvest", "full")[..2] == ["Full size 120 MB", "24 min of calling"]
  expect choice_text(tab, "Harvest", "smaller")[..2] == ["Smaller about 15 MB", "3 min of calling"]
  expect not tab.is_visible("Save message")
}

test "several messages can be added in a row" {
  tab = open_tab("/")
  tab.click("Add message")
  tab.click("I have more to add")
  enter_message(tab, "One", "10")
  expect tab.is_focused("What is it?") and tab.value("From") == "Tatay"
  enter_message(tab, "Two", "20")
  tab.click("Cancel")
  expect tab.texts(css(".message h3"))[7..] == ["One", "Two"]
}

test "a size that can't be read, or a smaller version that's larger, is explained" {
  tab = open_tab("/")
  tab.click("Add message")
  enter_message(tab, "Harvest", "big")
  expect tab.is_visible("Write a size, such as 12.5 MB or 1 GB.")
  tab.type("Smaller version", "11")
  enter_message(tab, "Harvest", "10")
  expect tab.is_visible("The smaller version can’t be larger than the full one.")
  tab.click("Cancel")
  expect tab.count(css(".message")) == 7
}

test "correcting a scheduled message keeps its day, and warns if it now cuts a call" {
  tab = open_tab("/")
  pick_from_menu(tab, "The new roof", "Edit")
  tab.type("Full size", "400")
  tab.click("Save message")
  expect question(tab).contains("Bea on Fri 12 Mar would lose 1 min")
  tab.click("Go ahead anyway")
  expect status_of(tab, "The new roof") == "Scheduled tomorrow"
  expect choice_text(tab, "The new roof", "smaller")[0] == "Smaller 4.5 MB"
}

test "saving a message as it is changes nothing" {
  tab = open_tab("/")
  pick_from_menu(tab, each("Miggy’s first steps", "Kumusta ka na, anak?", "Sunday lunch"), "Edit")
  tab.click("Save message")
  expect not tab.is_visible("Save message") and tab.is_disabled("Undo")
}
