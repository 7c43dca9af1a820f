// A queue of family messages that helps a seafarer spend his data and still keep his calls.
import icons { Icon }
import site
import extra/undo
import widgets/dialog
import widgets/toasts
import widgets/tooltips
import ./rules/logbook { Logbook }
import ./rules/voyage { Voyage }
import ./rules/warning { Warning }
import ./sample
import ./ship
import ./views/calls { Calls }
import ./views/downloading { SizeQuestion }
import ./views/notices { Notices }
import ./views/overview { Overview }
import ./views/planner { Planner }
import ./views/queue { Queue }
import ./views/schedule { Schedule }
import ./views/vouchers { Vouchers }
import ./views/voyage_form { VoyageEditor, edit_voyage }

// No handler can go around the logbook's gate, by saving elsewhere or making a logbook of its own.
claim never uses Storage.set except [ship.save]
claim never uses Logbook.new except [sample.sample_logbook]

// No handler can accept a warning for him. It only counts if he's said yes to that very one.
claim before Logbook.enter(_, _, _, accepted) {
  accepted == Warning {} or ship.accepts(accepted) returned true
}

// A voyage is only erased if he's agreed to that, and only replaced by one that Undo gave back.
claim before Logbook.enter(_, entry, _, _) {
  match entry {
    :start_over(_, _) => ship.agrees_to_erase returned true
    :go_back(earlier) => any undo.History<Voyage>.undo(_, given) returned true { given == earlier }
    else => true
  }
}

// Once it has loaded, the page opens with no connection, so planning costs no data.
const config = site.Config { base: "./", offline: site.Offline {} }

view Page() {
  <div class="shell">
    <TopBar/>
    <main>
      <Overview/>
      <div class="deck">
        <Notices/>
        <Queue/>
        <div class="side-deck"><Schedule/><Calls/><Vouchers/></div>
      </div>
    </main>
    <VoyageEditor/>
    <SizeQuestion/>
    <Planner/>
    <dialog.ConfirmDialog/>
    <toasts.ToastList/>
    <tooltips.Tooltips delay={100ms}/>
  </div>
}

view TopBar() {
  <header>
    <span class="brand"><Icon name={icons.ship}/>"Download Now or in Port"</span>
    <nav aria-label="Sections">
      <a href="#messages"><Icon name={icons.inbox}/>"Messages"</a>
      <a href="#plan"><Icon name={icons.calendar_days}/>"Plan"</a>
      <a href="#calls"><Icon name={icons.phone}/>"Calls"</a>
      <a href="#vouchers"><Icon name={icons.ticket}/>"Vouchers"</a>
    </nav>
    <div class="row">
      <button
        class="ghost"
        aria-label="Undo"
        disabled={not ship.can_undo}
        on.click={await ship.undo_last()}
      >
        <Icon name={icons.undo_2}/>
        <span class="wide-only">"Undo"</span>
      </button>
      <button
        class="ghost icon"
        aria-label="Voyage settings"
        data-tip="Voyage settings"
        on.click={edit_voyage()}
      >
        <Icon name={icons.settings_2}/>
      </button>
    </div>
  </header>
}
