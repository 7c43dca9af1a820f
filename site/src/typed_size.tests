import ./words

expect read_weight("48") == 48_000 and read_weight(" 48 mb ") == 48_000
expect read_weight("1.5GB") == 1_500_000 and read_weight("1,400.5 MB") == 1_400_500
expect read_weight("350 kB") == 400 and read_balance("350 kB") == 300
expect read_weight("0") == none and read_balance("0") == 0

test "what isn't clearly a size is refused" {
  typed = each("", "MB", "lots", "-5", "1,5", "1.0,5", "5 TB", "1001 GB", "9000000000000000 GB")
  expect read_weight(typed) == none and read_balance(typed) == none
}

test "a decimal comma isn't read as a thousands comma" {
  typed = each("0,500 GB", ",500", "00,250", "1234,567 kB")
  expect read_weight(typed) == none and read_balance(typed) == none
}

test "no text makes it panic" (typed: Text) { _ = read_weight(typed) }

test "a size reads back as the page writes it" (size: Balance) {
  expect read_balance(words.size(size)) == size / 100 * 100
}

test read_amount_to_keep {
  "50"      => 50_000
  "0"       => 0
  " "       => 0
  "0.01 MB" => 100
  "1.5 GB"  => 1_500_000
  "-1"      => none
  "1001 GB" => none
}
