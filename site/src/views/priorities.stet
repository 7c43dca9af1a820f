// What a proposal goes by: the amount that he keeps past port, and each sender's rank.
import ../rules/sender { Rank }
import ../ship
import ../typed_size { read_amount_to_keep }
import ../words
import ./form { SizeField }

var typed = ""
var is_wrong = false

// Returns false if what he's typed isn't what's now kept.
pub fn save_kept() -> Bool {
  amount = read_amount_to_keep(@typed)
  @is_wrong = amount is none
  kept = amount else return false
  kept == ship.voyage.kept or await ship.make(:keep(kept, ship.voyage.kept))
}

pub view Priorities() {
  task show_what_is_saved {
    restart on ship.voyage.kept

    (@typed, @is_wrong) = (words.size(ship.voyage.kept), false)
  }

  <form on.submit={_ = await save_kept()}>
    <SizeField
      label="Keep past port"
      text={edit @typed}
      is_wrong={@is_wrong}
      on.change={_ = await save_kept()}
    />
    <button aria-label="Save amount">"Save"</button>
    <small class="muted">
      "A proposal leaves this much for emergencies. You can still spend it yourself."
    </small>
  </form>
  <h3>"Who comes first"</h3>
  <small class="muted">
    "A rank covers their later messages too. Last senders only get data that would expire."
  </small>
  if ship.voyage.messages.is_empty() {
    <p class="blank">"Add a message, and you can rank its sender."</p>
  }
  <ul class="rows senders">
    for sender in ship.voyage.senders() { <SenderRow sender={sender}/> }
  </ul>
}

view SenderRow(sender: Str) {
  <li>
    <b class="names">{sender}</b>
    <div class="segmented" role="group" aria-label="Rank of {sender}">
      for rank in Rank.all {
        <button
          aria-pressed={rank == ship.voyage.rank_of(sender)}
          on.click={await ship.make(:rank(sender, rank))}
        >
          {rank.label}
        </button>
      }
    </div>
  </li>
}
