// Plan for me, which shows him a proposal before anything is scheduled.
import icons { Icon }
import widgets/dialog
import widgets/tabs
import widgets/toasts
import ../rules/advice { price_in_seconds }
import ../rules/message { Message }
import ../rules/proposal { Proposal, Proposed, propose }
import ../ship
import ../words
import ./priorities { Priorities, save_kept }

table Pane   | label: Str {
  proposal   | "Proposal"
  priorities | "Ranks and what to keep"
}

var is_open = false

// A page that has just woken may have yesterday's date.
fn open() {
  ship.catch_up_with_calendar()
  @is_open = true
}

pub view PlanButton(...button) {
  <button on.click={open()} ...><Icon name={icons.list_checks}/>"Plan for me"</button>
}

pub view Planner() {
  if @is_open { <PlannerDialog/> }
}

// Only the middle scrolls, so that the totals and the buttons are always within reach.
view PlannerDialog() {
  var left_out: List<Int> = []
  var pane = Pane.proposal

  live proposal = propose(ship.voyage, ship.today, @left_out)

  // He's never shown a proposal that ignores an amount which he's just typed.
  fn turn_to(pane: Pane) {
    if @pane == :proposal or await save_kept() { @pane = pane }
  }

  <dialog.AlertDialog class="planner" aria-label="Plan for me" on.close={@is_open = false}>
    <header>
      <h2>"Plan for me"</h2>
      <button class="ghost" on.click={@is_open = false}>"Close"</button>
    </header>
    <tabs.Tabs
      id="panes"
      aria-label="Plan for me"
      items={Pane.all}
      selected={@pane}
      on.select={await turn_to(value)}
    >
      view label(which) { {which.label} }
    </tabs.Tabs>
    <div class="middle" key={@pane}>
      <tabs.Panel id="panes">
        match @pane {
          :proposal => <Lists proposal={@proposal} left_out={edit @left_out}/>
          :priorities => <Priorities/>
        }
      </tabs.Panel>
    </div>
    <footer>
      <Totals proposal={@proposal}/>
      if @pane == :proposal { <Acceptance proposal={@proposal}/> }
    </footer>
  </dialog.AlertDialog>
}

view Lists(proposal: Proposal, edit left_out: List<Int>) {
  live waiting = proposal.still_waiting().sorted_by(it => not @left_out.has(it.id))

  if proposal.downloads.is_empty() {
    <p class="blank">"There’s nothing to propose. {why_empty(proposal, @left_out)}"</p>
  } else {
    <h3>"To download ({proposal.downloads.size} of {proposal.downloads.size + @waiting.size})"</h3>
    <ul class="rows proposed">
      for it in proposal.downloads key it.pick.message.id {
        message = it.pick.message
        <Row message={message} detail={download_line(it)}>
          <button
            class="small"
            aria-label="Leave out {message.title}"
            on.click={@left_out.push(message.id)}
          >
            "Leave out"
          </button>
        </Row>
      }
    </ul>
  }
  if not @waiting.is_empty() {
    <h3>"Stays waiting ({@waiting.size})"</h3>
    <ul class="rows staying">
      for message in @waiting {
        if @left_out.has(message.id) {
          <Row message={message} detail="You left it out">
            <button
              class="small"
              aria-label="Put back {message.title}"
              on.click={@left_out.retain(id => id != message.id)}
            >
              "Put back"
            </button>
          </Row>
        } else {
          <Row
            message={message}
            detail="Its smaller version is {words.size_of(message, :smaller)}"
          ></Row>
        }
      }
    </ul>
  }
}

view Row(message: Message, detail: Str, children: view()) {
  <li>
    <div class="names">
      <span><b>{message.title}</b>" from {message.sender}"</span>
      <small>{detail}</small>
    </div>
    children()
  </li>
}

fn download_line(download: Proposed) -> Text {
  (message, version) = (download.pick.message, download.pick.version)
  day = words.day_name(download.day, ship.today)
  "{words.version_name(version)} · {words.size_of(message, version)} · {day}"
}

fn why_empty(proposal: Proposal, left_out: [Int]) -> Text {
  waiting = proposal.seen.waiting_messages()
  if proposal.today >= proposal.seen.port_day { return "You’re in port, so look for Wi-Fi." }
  if waiting.is_empty() { return "No messages are waiting." }
  if waiting.all(it => left_out.has(it.id)) { return "You’ve left every message out." }
  "Nothing fits in the data that you can spare."
}

view Totals(proposal: Proposal) {
  live voyage = proposal.seen
  live is_guess = proposal.downloads.any(it => it.pick.message.is_guess(it.pick.version))
  live total = words.about(words.size(proposal.total()), @is_guess)
  live seconds = price_in_seconds(proposal.total(), @voyage.price_rate())

  <p class="totals" role="status">
    if not proposal.downloads.is_empty() {
      <b>
        "{words.capitalized(@total)} in all, "
        "or {words.price(@seconds)} of {@voyage.priced_in.name} calling"
      </b>
    }
    <span>
      "{words.size(proposal.spare_past_port())} would last past port"
      if @voyage.kept > 0 { ", and you asked to keep {words.size(@voyage.kept)}" }
    </span>
  </p>
}

// `proposal` is the one that was last drawn, and the logbook refuses it if anything has changed
// since.
view Acceptance(proposal: Proposal) {
  live basis = (proposal.seen, proposal.today)
  var first_basis = @basis
  var settled_basis = @basis

  // A press that was meant for the last proposal mustn't land on the one that replaces it.
  task settle {
    restart on @basis

    await sleep(1s)
    @settled_basis = @basis
  }

  fn accept() {
    count = proposal.downloads.size.with_noun("message", "messages")
    if await ship.make(:accept(proposal)) {
      @is_open = false
      toasts.show("Scheduled {count}.", kind: :success)
    }
  }

  if @basis != @first_basis {
    <p class="alert warning" role="alert">
      "Your voyage or the date has changed, so this is a fresh proposal."
    </p>
  }
  if not proposal.downloads.is_empty() {
    <button class="primary" disabled={@basis != @settled_basis} on.click={await accept()}>
      "Accept this plan"
    </button>
  }
}
