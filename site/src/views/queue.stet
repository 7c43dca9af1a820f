// The messages from home, on three shelves.
import icons { Icon }
import widgets/tabs
import ../rules/call { CallKind }
import ../rules/message { Message, Shelf, on_shelf }
import ../ship
import ./message_card { MessageCard }
import ./message_form { MessageForm }
import ./planner { PlanButton }

type Editing = nothing | new | existing(Message)

var editing = Editing.nothing
var shelf = Shelf.queue

live shown = on_shelf(ship.voyage.messages, @shelf)

table shelf_name(which: Shelf) -> Str {
  :queue      => "Queue"
  :downloaded => "Downloaded"
  :skipped    => "Skipped"
}

table when_empty(which: Shelf) -> Str {
  :queue      => "Add the photos, voice notes and videos that are waiting in your chats."
  :downloaded => "Nothing has been downloaded yet."
  :skipped    => "Nothing has been skipped. A message only comes here if you send it."
}

pub fn add_message() { (@editing, @shelf) = (:new, :queue) }

pub view Queue() {
  <section id="messages" aria-labelledby="messages-title">
    <header>
      <h2 id="messages-title">"From home"</h2>
      <PlanButton/>
      <button on.click={add_message()}><Icon name={icons.plus}/>"Add message"</button>
    </header>
    <tabs.Tabs
      id="shelves"
      aria-label="Messages"
      items={Shelf.all}
      selected={@shelf}
      on.select={@shelf = value}
    >
      view label(which) {
        "{shelf_name(which)} ({on_shelf(ship.voyage.messages, which).size})"
      }
    </tabs.Tabs>
    <tabs.Panel id="shelves">
      if @shown.is_empty() {
        <p class="blank">{when_empty(@shelf)}</p>
      } else {
        <div class="tools">
          if @shelf == :queue { <QueueTools/> } else { <ShelfTools/> }
        </div>
        <ul class="messages" tabindex="-1">
          for message in @shown {
            <MessageCard message={message} on.correct={@editing = :existing(message)}/>
          }
        </ul>
      }
    </tabs.Panel>
    match @editing {
      :nothing => {}
      :new => <MessageForm message={none} key={0} on.close={@editing = :nothing}/>
      :existing(message) => <MessageForm
        message={message}
        key={message.id}
        on.close={@editing = :nothing}
      />
    }
  </section>
}

view QueueTools() {
  live waiting = @shown.count(message => message.status == :waiting)

  <p class="muted tally">"{@waiting} waiting, {@shown.size - @waiting} scheduled"</p>
  <div class="pricing">
    "Priced in"
    <div class="segmented" role="group" aria-label="Priced in">
      for kind in CallKind.all {
        <button
          class="small"
          aria-pressed={kind == ship.voyage.priced_in}
          on.click={await ship.make(:price_in(kind))}
        >
          "{kind.name} calls"
        </button>
      }
    </div>
  </div>
}

view ShelfTools() {
  <button class="small ghost" on.click={await ship.make(:clear(@shelf))}>
    <Icon name={icons.trash_2}/>
    "Clear this list"
  </button>
}
