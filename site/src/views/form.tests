import test_tabs { BrowserTab, open_tab }
import ../helpers { pick_from_menu, question, set_sail, stored }

with test_tabs

// The sample's forms.
table Form | field: Str          | button: Str {
  voucher  | "Data left"         | "Save voucher"
  call     | "Minutes"           | "Save call"
  message  | "Full size"         | "Save message"
  voyage   | "Video, per minute" | "Save voyage"
}

fn open_form(tab: BrowserTab, form: Form) {
  match form {
    :voucher => tab.click("Edit Crew allowance")
    :call => tab.click("Edit call with Nanay")
    :message => pick_from_menu(tab, "Spelling bee practice", "Edit")
    :voyage => tab.click("Voyage settings")
  }
}

fn edit_in(tab: BrowserTab, form: Form, value: Str) {
  open_form(tab, form)
  tab.type(form.field, value)
  tab.click(form.button)
}

test "a form that was left open is saved just if its own record hasn't changed since" {
  set_time_limit(2m)
  (form, other_form) = (each(Form.all), each(Form.all))
  (tab, other) = (open_tab("/"), open_tab("/"))
  open_form(tab, form)
  edit_in(other, other_form, "4")
  saved = stored(tab)
  tab.type(form.field, "3")
  tab.click(form.button)
  is_stale = form == other_form
  expect (stored(tab) == saved) == is_stale
  expect tab.is_visible(form.button) == is_stale
}

test "a form that was left open doesn't remove a record that has changed since" {
  form = each(Form.voucher, Form.call)
  (tab, other) = (open_tab("/"), open_tab("/"))
  open_form(tab, form)
  edit_in(other, form, "4")
  saved = stored(tab)
  tab.click("Remove")
  expect stored(tab) == saved and question(tab) == ""
}

test "a form that was left open on the sample puts nothing into his own voyage" {
  form = each(Form.all)
  (tab, other) = (open_tab("/"), open_tab("/"))
  open_form(tab, form)
  set_sail(other, "Durban", "2027-03-11")
  saved = stored(tab)
  tab.click(form.button)
  expect stored(tab) == saved and question(tab) == ""
}
