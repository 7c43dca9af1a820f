// The units that the rules count in. They're all whole numbers, so that sums are exact.
import time

// Days since 1 January 1970, on the ship's calendar.
pub type Day = time.DayNumber

// Data is counted in kilobytes, at 1,000 to the megabyte, as providers sell it.
pub type Kilobytes = Int where 0 <= it

// The largest voucher or message that can be entered is a terabyte.
pub const max_size = 1_000_000_000

// What's left on a voucher.
pub type Balance = Int where 0 <= it <= max_size

// The size of a message, or of a minute of calling.
pub type Weight = Int where 1 <= it <= max_size
