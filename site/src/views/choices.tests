import test_tabs { css, open_tab }
import ../helpers {
  add_video, at_sea, choice_text, choose, enter_call, enter_message, question, status_of,
}

with test_tabs

test "each choice shows its size, its price and what it would cost the calls" {
  tab = open_tab("/")
  expect choice_text(tab, "Recognition Day", "full")
    == ["Full size 420 MB", "84 min of calling", "Takes 13 min from Bea"]
  expect choice_text(tab, "Recognition Day", "smaller")
    == ["Smaller about 84 MB", "17 min of calling", "From spare data"]
  expect choice_text(tab, "Recognition Day", "wait")
    == ["Wait", "0 min of calling", "Free in Santos"]
  expect choice_text(tab, "Fiesta karaoke", "full")[2] == "Not enough data"
  expect tab.count(css(".choice:disabled")) == 1
}

test "a choice is saved, and changes what the others would cost" {
  tab = open_tab("/")
  choose(tab, "Miggy’s first steps", "full")
  tab.reload()
  expect status_of(tab, "Miggy’s first steps") == "Scheduled on Wed 3 Mar"

  // 280 MB is 108.4 more than the 171.6 that's now spare.
  expect choice_text(tab, "Fiesta karaoke", "smaller")[2] == "Takes 22 min from Bea"
  choose(tab, "Miggy’s first steps", "wait")
  expect choice_text(tab, "Fiesta karaoke", "smaller")[2] == "From spare data"
}

test "a choice that cuts a call waits for an answer to a warning that names it" {
  tab = open_tab("/")
  choose(tab, "Recognition Day", "full")
  expect question(tab)
    == "Cut your call with Bea short? Your call with Bea on Fri 12 Mar would "
      + "lose 13 min. That leaves 32 of the 45 min that you promised."

  tab.click("Go back")
  expect status_of(tab, "Recognition Day") == "Waiting"
  choose(tab, "Recognition Day", "full")
  tab.press("escape")
  expect status_of(tab, "Recognition Day") == "Waiting"
  choose(tab, "Recognition Day", "full")
  tab.click("Go ahead anyway")
  expect status_of(tab, "Recognition Day").starts_with("Scheduled")
}

test "if another tab makes things worse while a warning is open, he's asked again" {
  (tab, other) = (open_tab("/"), open_tab("/"))
  choose(tab, "Recognition Day", "full")
  choose(other, "Miggy’s first steps", "smaller")
  tab.click("Go ahead anyway")
  expect question(tab).contains("would lose 19 min")
  tab.click("Go back")
  expect status_of(tab, "Recognition Day") == "Waiting"
  expect status_of(tab, "Miggy’s first steps").starts_with("Scheduled")
}

test "a choice that would leave a later download without data says which" {
  tab = open_tab("/")
  choose(tab, "Miggy’s first steps", "smaller")
  tab.type("Day for Miggy’s first steps", "Sat 13 Mar")

  // This leaves 15 MB on the last voucher after Bea's call.
  tab.click("Add message")
  enter_message(tab, "Harvest", "342.6")
  expect choice_text(tab, "Harvest", "full")[2] == "Crowds out “Miggy’s first steps”"
  choose(tab, "Harvest", "full")
  expect question(tab)
    == "Leave a planned download without data? There wouldn’t be enough data for “Miggy’s first steps”."
}

test "a warning names every call that would lose minutes, and each download that's crowded out" {
  tab = open_tab("/")
  tab.click("Add message")
  enter_message(tab, "Wedding", "690")
  choose(tab, "Wedding", "full")

  // This leaves 57.6 MB after today's voice note, and 19.6 after tomorrow's photos.
  expect question(tab)
    == [
      "Cut your calls with Liza, Nanay, and Bea short?",
      "Your call with Liza on Wed 3 Mar would lose 17 min.",
      "That leaves 3 of the 20 min that you promised.",
      "Your call with Nanay on Sun 7 Mar would lose 31 min.",
      "That leaves 9 of the 40 min that you promised.",
      "Your call with Bea on Fri 12 Mar would lose 45 min.",
      "That leaves 0 of the 45 min that you promised.",
      "There wouldn’t be enough data for “Sunday lunch”.",
    ].join(" ")

  tab.click("Go back")
  expect choice_text(tab, "Wedding", "full")[2]
    == "Takes 17 min from Liza, 31 min from Nanay, and 45 min from Bea"
}

test "someone with two calls that would be cut is named once, and each call has its line" {
  tab = open_tab("/")
  enter_call(tab, "Bea", "2027-03-13", "10")
  expect choice_text(tab, "Recognition Day", "full")[2] == "Takes 23 min from Bea"
  choose(tab, "Recognition Day", "full")
  expect question(tab)
    == [
      "Cut your calls with Bea short?",
      "Your call with Bea on Fri 12 Mar would lose 13 min.",
      "That leaves 32 of the 45 min that you promised.",
      "Your call with Bea on Sat 13 Mar would lose 10 min.",
      "That leaves 0 of the 10 min that you promised.",
    ].join(" ")
}

test "a version that only today's other downloads block doesn't say that there's too little data" {
  (size, note) = each(
    ("60", "Fits if today’s other downloads wait"),
    ("100", "Fits if today’s other downloads wait"),
    ("101", "Not enough data"),
  )

  tab = at_sea([("B", "100", "2027-03-20")])
  add_video(tab, "Roof", "80")
  choose(tab, "Roof", "full")
  add_video(tab, "Play", size)
  expect status_of(tab, "Roof") == "Scheduled today"
  expect choice_text(tab, "Play", "full")[2] == note
  expect tab.is_disabled(css("[aria-label='What to do with Play'] .full"))
}

test "a version that's listed ahead of today's other download crowds that out" {
  tab = at_sea([("B", "100", "2027-03-20")])
  add_video(tab, "Play", "60")
  add_video(tab, "Roof", "80")
  choose(tab, "Roof", "full")
  expect choice_text(tab, "Play", "full")[2] == "Crowds out “Roof”"
}
