import ./rules/fixtures { video }

expect size(0) == "0 MB" and size(800) == "0.8 MB" and size(1_400_500) == "1,400.5 MB"
expect capitalized(about("24 MB", true)) == "About 24 MB"
expect capitalized(about("24 MB", false)) == "24 MB" and capitalized("") == ""
expect price(59) == "59 sec" and price(60) == "1 min" and price(61) == "2 min"

// Day 20,827 was Saturday, 9 January 2027.
expect date(20_827) == "Sat 9 Jan"
expect when(20_828, 20_827) == "tomorrow" and when(20_829, 20_827) == "on Mon 11 Jan"
expect when(20_827 + 365, 20_827) == "on Sun 9 Jan 2028"
expect date_with_year(20_827) == "Sat 9 Jan 2027" and date_with_year(-709_658).ends_with(" 0027")

test "undo's question names each download that it would take back" {
  expect undoing(Refund { purchase: :downloads([video(1, 30), video(2, 50)]), amount: 80_000 })
    == "This takes back your 2 downloads (“video 1”, “video 2”), and counts their 80 MB as unspent."
}
