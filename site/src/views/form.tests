import test_tabs { BrowserTab, open_tab }
import ../helpers { pick_from_menu, question, set_sail }

with test_tabs

// The sample's forms.
table Form | field: Str          | button: Str {
  voucher  | "Data left"         | "Save voucher"
  call     | "Minutes"           | "Save call"
  message  | "Full size"         | "Save message"
  voyage   | "Video, per minute" | "Save voyage"
}

fn open_form(tab: BrowserTab, form: Form) {
  match form {
    :voucher => tab.click("Edit Crew allowance")
    :call => tab.click("Edit call with Nanay")
    :message => pick_from_menu(tab, "Spelling bee practice", "Edit")
    :voyage => tab.click("Voyage settings")
  }
}

test "a form that was left open is saved just if its own record hasn't changed since" {
  (form, other_form) = (each(Form.all), each(Form.all))
  (tab, other) = (open_tab("/"), open_tab("/"))
  open_form(tab, form)
  open_form(other, other_form)
  other.type(other_form.field, "4")
  other.click(other_form.button)
  saved = tab.stored(:unsent, "logbook")
  tab.type(form.field, "3")
  tab.click(form.button)
  is_stale = form == other_form
  expect (tab.stored(:unsent, "logbook") == saved) == is_stale
  expect tab.is_visible(form.button) == is_stale
}

test "a form that was left open on the sample puts nothing into his own voyage" {
  form = each(Form.all)
  (tab, other) = (open_tab("/"), open_tab("/"))
  open_form(tab, form)
  set_sail(other, "Durban", "2027-03-11")
  saved = tab.stored(:unsent, "logbook")
  tab.click(form.button)
  expect tab.stored(:unsent, "logbook") == saved and question(tab) == ""
}
