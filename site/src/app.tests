import test_tabs { css, open_tab }
import ./helpers { enter_call, enter_message, enter_voucher }

with test_tabs

test "the page fits a small phone, even with long names and large sizes" {
  set_time_limit(2m)
  tab = open_tab("/")
  tab.resize(340, 700)
  long = "W".repeat(60)
  enter_voucher(tab, long, "900 GB", "2027-03-02")
  enter_call(tab, long, "2027-03-01", "1440")
  tab.click("Add message")
  enter_message(tab, long, "899 GB")
  expect tab.count(css(".notice.expiry")) == 1
  expect not tab.overflows_horizontally(css("html"))
}

test "whatever has a tooltip can take the focus" {
  tab = open_tab("/")
  expect tab.count(css("[data-tip]")) > 0
  expect tab.count(css(":is([data-tip], [title]):not(button, a[href], input, select, [tabindex])"))
    == 0
}

test "a run of random clicks and typing doesn't make the page panic" {
  set_time_limit(2m)
  tab = open_tab("/")
  tab.run_random_steps(80)
}
