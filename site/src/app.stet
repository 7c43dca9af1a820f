// A queue of family messages that helps a seafarer spend his data and still keep his calls.
import icons { Icon }
import widgets/dialog
import widgets/toasts
import widgets/tooltips
import ./views/calls { Calls }
import ./views/notices { Notices }
import ./views/overview { Overview }
import ./views/queue { Queue }
import ./views/schedule { Schedule }
import ./views/vouchers { Vouchers }

view Page() {
  <div class="shell">
    <header><span class="brand"><Icon name={icons.ship}/>"Download Now or in Port"</span></header>
    <main>
      <Overview/>
      <div class="deck">
        <Notices/>
        <Queue/>
        <div class="side-deck"><Schedule/><Calls/><Vouchers/></div>
      </div>
    </main>
    <dialog.ConfirmDialog/>
    <toasts.ToastList/>
    <tooltips.Tooltips delay={100ms}/>
  </div>
}
