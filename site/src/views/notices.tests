import test_tabs { css, open_tab }
import ../helpers { choose, enter_call, enter_message, status_of }

with test_tabs

test "a call that's been cut stays on show until the calls are put first" {
  tab = open_tab("/")
  expect tab.count(css(".notice.short")) == 0
  choose(tab, "Recognition Day", "full")
  tab.click("Go ahead anyway")
  expect tab.texts(css(".notice.short .names > *")) == [
    "Your call with Bea on Fri 12 Mar has data for only 32 of its 45 min.",
    "It would help to let “Recognition Day” wait.",
  ]

  tab.click("Put my calls first")
  expect status_of(tab, "Recognition Day") == "Waiting"
  expect status_of(tab, "The new roof") == "Scheduled tomorrow"
  expect tab.count(css(".notice.short")) == 0
}

test "downloads aren't blamed for a call that comes after the vouchers have ended" {
  tab = open_tab("/")
  enter_call(tab, "Tatay", "2027-03-27", "10")
  tab.click("Go ahead anyway")
  expect tab.texts(css(".notice.short .names > *")) == [
    "Your call with Tatay on Sat 27 Mar has data for only 0 of its 10 min.",
    "Add a voucher, or make the call shorter, sooner or voice only.",
  ]
}

test "the notice names every call that's short" {
  tab = open_tab("/")
  tab.click("Add message")
  enter_message(tab, "Wedding", "690")
  choose(tab, "Wedding", "full")
  tab.click("Go ahead anyway")
  expect tab.texts(css(".notice.short b")) == [
    "Your call with Liza on Wed 3 Mar has data for only 3 of its 20 min. "
      + "Your call with Nanay on Sun 7 Mar has data for only 9 of its 40 min. "
      + "Your call with Bea on Fri 12 Mar has data for only 0 of its 45 min.",
  ]
}
