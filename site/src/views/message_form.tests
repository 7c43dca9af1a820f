import test_tabs { css, open_tab }
import ../helpers {
  choice_text, choose, enter_message, pick_from_menu, plan_for, question, status_of, with_recital,
}

with test_tabs

test "a new message waits, with a guess at its smaller size" {
  tab = open_tab("/")
  tab.click("Add message")
  enter_message(tab, "Harvest", "0.12 GB")
  expect status_of(tab, "Harvest") == "Waiting"
  expect choice_text(tab, "Harvest", "full")[..2] == ["Full size 120 MB", "24 min of calling"]
  expect choice_text(tab, "Harvest", "smaller")[..2] == ["Smaller about 15 MB", "3 min of calling"]
  expect not tab.is_visible("Save message")
}

test "several messages can be added in a row" {
  tab = open_tab("/")
  tab.click("Add message")
  tab.click("I have more to add")
  enter_message(tab, "One", "10")
  expect tab.is_focused("What is it?") and tab.value("From") == "Tatay"
  enter_message(tab, "Two", "20")
  tab.click("Cancel")
  expect tab.texts(css(".message h3"))[7..] == ["One", "Two"]
}

test "a size that can't be read, or a smaller version that's larger, is explained" {
  tab = open_tab("/")
  tab.click("Add message")
  enter_message(tab, "Harvest", "big")
  expect tab.is_visible("Write a size, such as 12.5 MB or 1 GB.")
  tab.type("Smaller version", "11")
  enter_message(tab, "Harvest", "10")
  expect tab.is_visible("The smaller version can’t be larger than the full one.")
  tab.click("Cancel")
  expect tab.count(css(".message")) == 7
}

test "correcting a scheduled message keeps its day, and warns if it now cuts a call" {
  tab = open_tab("/")
  pick_from_menu(tab, "The new roof", "Edit")
  tab.type("Full size", "400")
  tab.click("Save message")
  expect question(tab).contains("Bea on Fri 12 Mar would lose 1 min")
  tab.click("Go ahead anyway")
  expect status_of(tab, "The new roof") == "Scheduled tomorrow"
  expect choice_text(tab, "The new roof", "smaller")[0] == "Smaller 4.5 MB"
}

test "saving a message as it is changes nothing" {
  tab = open_tab("/")
  pick_from_menu(tab, each("Miggy’s first steps", "Kumusta ka na, anak?", "Sunday lunch"), "Edit")
  tab.click("Save message")
  expect not tab.is_visible("Save message") and tab.is_disabled("Undo")
}

test "a message that another tab schedules while he edits it is saved, and stays scheduled" {
  (tab, other) = (with_recital(:waiting), open_tab("/"))
  pick_from_menu(tab, "Recital", "Edit")
  choose(other, "Recital", "full")
  tab.type("Full size", "150 MB")
  tab.click("Save message")
  expect tab.count(css("dialog")) == 0 and tab.texts(css(".toast")) == []
  expect status_of(tab, "Recital") == "Scheduled today"
  expect plan_for(tab, "Today") == ["Recital", "Full size · 150 MB from B"]
}

test "a guess is blank in the form, and follows the full size" {
  tab = with_recital(:waiting, smaller: 24)
  pick_from_menu(tab, "Recital", "Edit")
  expect tab.value("Smaller version") == ""
  tab.type("Full size", "150 MB")
  tab.click("Save message")
  expect choice_text(tab, "Recital", "smaller")[..2] == ["Smaller about 30 MB", "6 min of calling"]
}
