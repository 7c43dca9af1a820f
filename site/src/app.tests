import test_tabs { css, open_tab }
import ./helpers {
  choice_text, choose, download, enter_call, enter_message, enter_voucher, question, set_sail,
  status_of, voucher_lines,
}

with test_tabs

test "the example in README.md works as it's shown" {
  tab = open_tab("/")
  set_sail(tab, "Durban", "2027-03-15")
  enter_voucher(tab, "B", "200 MB", "2027-03-22")
  enter_call(tab, "Bea", "2027-03-02", "20")
  expect tab.is_visible("100 MB reserved")
  tab.click("Add message")
  tab.type("What is it?", "Recital")
  tab.type("From", "Bea")
  tab.type("Kind", "Video")
  tab.type("Full size", "120 MB")
  tab.type("Smaller version", "30 MB")
  tab.click("Save message")
  expect choice_text(tab, "Recital", "full")
    == ["Full size 120 MB", "24 min of calling", "Takes 4 min from Bea"]
  expect choice_text(tab, "Recital", "smaller")
    == ["Smaller 30 MB", "6 min of calling", "From spare data"]
  expect choice_text(tab, "Recital", "wait") == ["Wait", "0 min of calling", "Free in Durban"]

  choose(tab, "Recital", "full")
  expect question(tab)
    == "Cut your call with Bea short? Your call with Bea tomorrow would lose 4 min. "
      + "That leaves 16 of the 20 min that you promised."

  tab.click("Go back")
  choose(tab, "Recital", "smaller")
  expect status_of(tab, "Recital") == "Scheduled today"
  download(tab, "Recital")
  expect tab.is_visible("Counted 30 MB. Now open “Recital” in your chat app.")
  expect voucher_lines(tab) == ["170 MB left · ends on Mon 22 Mar"]
}

test "the page fits a small phone, even with long names and large sizes" {
  set_time_limit(2m)
  tab = open_tab("/")
  tab.resize(340, 700)
  long = "W".repeat(60)
  enter_voucher(tab, long, "900 GB", "2027-03-02")
  enter_call(tab, long, "2027-03-01", "1440")
  tab.click("Add message")
  enter_message(tab, long, "899 GB")
  expect tab.count(css(".notice.expiry")) == 1
  expect not tab.overflows_horizontally(css("html"))
}

test "whatever has a tooltip can take the focus" {
  tab = open_tab("/")
  expect tab.count(css("[data-tip]")) > 0
  expect tab.count(css(":is([data-tip], [title]):not(button, a[href], input, select, [tabindex])"))
    == 0
}

test "a run of random clicks and typing doesn't make the page panic" {
  set_time_limit(2m)
  tab = open_tab("/")
  tab.run_random_steps(80)
}
