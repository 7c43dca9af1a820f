// The order in which the waiting messages get their chance: by rank, with senders taking turns.
import ./message { Message }
import ./sender { Rank, sender_key }
import ./turns_spec { are_numbered, is_in_turns, sent_by, sorting_gives_turns }
import ./voyage { Voyage }

// `sender` is the sender's key, and `turn` is how many of their messages go ahead of this one.
pub data Place { message: Message, sender: Text, rank: Rank, turn: Int }

// Lines up the Last senders' messages, or everyone else's.
pub fn line_up(voyage: Voyage, waiting: [Message], are_last: Bool) -> List<Message> {
  claim is_permutation(
    result,
    waiting.filter(it => (voyage.rank_of(it.sender) == :last) == are_last),
  )

  group = waiting.filter(it => (voyage.rank_of(it.sender) == :last) == are_last)
  places(voyage, group).map(place => place.message)
}

// Sorts are stable, so ties stay in the order of `messages`.
fn places(voyage: Voyage, messages: [Message]) -> List<Place> {
  claim is_permutation(result.map(it => it.message), messages) and is_in_turns(result)
  claim every it in result {
    it.sender == sender_key(it.message.sender)
      and it.rank == (voyage.ranks.get(it.sender) else :usual)
  }

  by_size = messages.sorted_by(it => it.smaller_size)
  var turns = Map<Text, Int>(), line = List<Place>()
  for at, message in by_size {
    invariant line.map(it => it.message) == by_size[..at] and are_numbered(line)
    invariant every key: Text { (turns.get(key) else 0) == sent_by(line, key) }
    invariant every it in line {
      it.sender == sender_key(it.message.sender)
        and it.rank == (voyage.ranks.get(it.sender) else :usual)
    }

    sender = sender_key(message.sender)
    edit turn = turns.get_or_insert(sender, 0)
    line.push(Place { message, sender, rank: voyage.rank_of(message.sender), turn })
    turn += 1
  }

  spec numbered = line
  line.sort_by(it => (Int(it.rank), it.turn, it.message.smaller_size))
  proof sorting_gives_turns(numbered, line)
  line
}
