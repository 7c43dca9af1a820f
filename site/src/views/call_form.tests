// Counting a call late, or for a day that has passed.
import test_tabs { BrowserTab, wait }
import ../helpers { at_sea, enter_call, open_count_form, plan_for, question, voucher_lines }

with test_tabs

// It's 3 March. Liza was promised yesterday, when A ended, and Bea is promised the 10th. Each call
// needs 100 MB.
fn after_missing_liza(on_b: Str) -> BrowserTab {
  tab = at_sea([("A", "100", "2027-03-02"), ("B", on_b, "2027-03-20")])
  enter_call(tab, "Liza", "2027-03-02", "20")
  enter_call(tab, "Bea", "2027-03-10", "20")
  wait(48h)
  tab
}

test "a missed call that's counted for today is charged today, and not on the day promised" {
  tab = after_missing_liza("300")
  expect plan_for(tab, "Today")
    == ["Call Liza, 20 min", "100 MB from B", "It was promised for Tue 2 Mar, and is still owed."]

  open_count_form(tab, "Liza")
  tab.click("Count this call")
  expect question(tab) == ""
  expect voucher_lines(tab)
    == ["Ended yesterday, with 100 MB unused", "200 MB left · ends on Sat 20 Mar"]
  expect tab.is_visible("You talked for 20 min today.")
}
