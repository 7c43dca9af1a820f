// Reads a size as a chat app or a provider writes it, such as "48", "350 kB" or "1.5 GB". Sizes are
// kept in whole tenths of a megabyte.
import ./rules/units { Balance, Weight, max_size }

type Number = Decimal(3)

// Each unit has its size in kilobytes.
const suffixes: List<(Text, Int)> = [("kb", 1), ("mb", 1000), ("gb", 1_000_000)]

// A size is rounded up and a balance down, so that rounding never makes the plan too hopeful.
pub fn read_weight(typed: Str) -> Weight? {
  Weight.of((try read_bytes(typed)).ceil_div(100_000) * 100)
}

pub fn read_balance(typed: Str) -> Balance? { Balance.of((try read_bytes(typed)) / 100_000 * 100) }

// It's rounded up, so that he never keeps less than he asked. A blank keeps nothing.
pub fn read_amount_to_keep(typed: Str) -> Balance? {
  if typed.is_blank() { return 0 }
  Balance.of((try read_bytes(typed)).ceil_div(100_000) * 100)
}

fn read_bytes(typed: Str) -> Int? {
  text = typed.trim().lower_ascii()
  (unit, kilobytes) = suffixes.first_where(((name, _)) => text.ends_with(name)) else ("", 1000)
  digits = text[..text.size - unit.size].trim()
  if not has_only_thousands_commas(digits) { return none }
  thousandths = (try Number.read(digits.replace(",", ""))).units
  if not (0 <= thousandths <= max_size * 1000) { return none }
  thousandths * kilobytes
}

// "1,5" and "0,500" may have a decimal comma, so they mustn't be read as 15 and 500.
fn has_only_thousands_commas(number: Str) -> Bool {
  if not number.has(',') { return true }
  (whole, fraction) = number.cut('.')
  value = whole.replace(",", "").to_int() else return false
  whole == value.with_commas() and not (fraction else "").has(',')
}
