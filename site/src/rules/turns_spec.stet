// What it means for senders to take turns, and why numbering and sorting their messages does that.
import ./turns { Place }

// Says that a line is in order of rank, then of how many of the same sender's are ahead, and then
// of size. Each sender's own go smallest first.
pub spec fn is_in_turns(line: [Place]) -> Bool {
  is_sorted(line) and are_numbered(line) and every first in line {
    every second in line {
      if first.sender == second.sender and first.turn <= second.turn {
        first.message.smaller_size <= second.message.smaller_size
      }
    }
  }
}

spec fn is_sorted(line: [Place]) -> Bool {
  every later in 0..line.size {
    every earlier in 0..later {
      (first, second) = (line[earlier], line[later])
      (Int(first.rank), first.turn, first.message.smaller_size)
        <= (Int(second.rank), second.turn, second.message.smaller_size)
    }
  }
}

pub spec fn are_numbered(line: [Place]) -> Bool {
  every at, place in line { place.turn == sent_by(line[..at], place.sender) }
}

pub spec fn sent_by(line: [Place], sender: Str) -> Int { line.count(it => it.sender == sender) }

pub proof fn sorting_gives_turns(line: [Place], sorted: [Place]) {
  require are_numbered(line), is_permutation(sorted, line), is_sorted(sorted)
  require every first in line {
    every second in line {
      if first.sender == second.sender { first.rank == second.rank }
    }
  }

  require every later in 0..line.size {
    every earlier in 0..later {
      line[earlier].message.smaller_size <= line[later].message.smaller_size
    }
  }

  claim is_in_turns(sorted)

  prove every at in 0..sorted.size {
    sorted[at].turn == sent_by(sorted[..at], sorted[at].sender)
  } by {
    sorting_keeps_the_number(line, sorted, at)
  }

  // Of one sender's messages, a later one has a higher number.
  prove every later in 0..line.size {
    every earlier in 0..later {
      if line[earlier].sender == line[later].sender { line[earlier].turn < line[later].turn }
    }
  } by {
    numbers_rise(line, earlier, later)
  }
}

proof fn numbers_rise(line: [Place], earlier: Int, later: Int) {
  require 0 <= earlier < later < line.size
  claim sent_by(line[..earlier], line[earlier].sender)
    < sent_by(line[..later], line[earlier].sender)
}

// A sender has just one message for each turn, so those ahead of it are those with lower numbers.
proof fn sorting_keeps_the_number(line: [Place], sorted: [Place], at: Int) {
  require are_numbered(line), is_permutation(sorted, line), is_sorted(sorted), 0 <= at < sorted.size
  require every it in sorted {
    if it.sender == sorted[at].sender { it.rank == sorted[at].rank }
  }

  claim sorted[at].turn == sent_by(sorted[..at], sorted[at].sender)

  (sender, turn) = (sorted[at].sender, sorted[at].turn)
  numbers_count(line, sender, turn)
  numbers_count(line, sender, turn + 1)

  prove below(sorted[at..], sender, turn) == 0
  prove below(sorted[..at], sender, turn + 1) == sent_by(sorted[..at], sender)
  prove below(sorted[..at], sender, turn) == turn
}

spec fn below(line: [Place], sender: Str, turn: Int) -> Int {
  line.count(it => it.sender == sender and it.turn < turn)
}

proof fn numbers_count(line: [Place], sender: Str, turn: Int) {
  require are_numbered(line), turn >= 0
  claim below(line, sender, turn) == min(turn, sent_by(line, sender))

  if line.size > 0 { numbers_count(line[..line.size - 1], sender, turn) }
}
