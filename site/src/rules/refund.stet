// Works out what Undo would give back to the vouchers, and what that data had paid for.
import ./call { Call }
import ./message { Message }
import ./voyage { Voyage }

pub type Purchase = downloads(List<Message>) | call(Call)

// What Undo would take back, and the data that the vouchers paid for it.
pub data Refund { purchase: Purchase, amount: Int }

// Making a download or a call leaves it where it was in its list.
pub fn refund_of(now: Voyage, earlier: Voyage) -> Refund? {
  amount = earlier.vouchers.sum(it => it.left) - now.vouchers.sum(it => it.left)
  if amount <= 0 { return none }
  messages = changed(earlier.messages, now.messages).filter(it => it.status is :downloaded(_, _))
  if not messages.is_empty() { return Refund { purchase: :downloads(messages), amount } }
  Refund { purchase: :call(try changed(earlier.calls, now.calls).first()), amount }
}

fn changed<T: Equal + Copy>(before: [T], after: [T]) -> List<T> {
  spec size = min(before.size, after.size)
  claim every item in result {
    any at in 0..size { after[at] == item and before[at] != item }
  }

  claim every at in 0..size { after[at] == before[at] or result.has(after[at]) }

  // If just one item differs, it's all that's in the list.
  claim every only in 0..size {
    if (every at in 0..size { (after[at] != before[at]) == (at == only) }) {
      result == [after[only]]
    }
  }

  var items = List<T>()
  for at in 0..min(before.size, after.size) {
    if after[at] != before[at] { items.push(after[at]) }
  }

  items
}
