// The vouchers, in the order in which they'll be used.
import icons { Icon }
import ../rules/budget { Split, split_of_voucher }
import ../rules/wallet { Voucher, Wallet }
import ../ship
import ../words
import ./voucher_form { VoucherForm }

type Editing = nothing | new | existing(Voucher)

var editing = Editing.nothing

pub fn add_voucher() { @editing = :new }

pub view Vouchers() {
  <section id="vouchers" aria-labelledby="vouchers-title">
    <header>
      <h2 id="vouchers-title">"Vouchers"</h2>
      <button on.click={add_voucher()}><Icon name={icons.plus}/>"Add voucher"</button>
    </header>
    if ship.voyage.vouchers.is_empty() {
      <p class="blank">"Add each data voucher that you hold, with the last day that it works."</p>
    } else {
      <ul class="rows panel">
        for voucher in Wallet(ship.voyage.vouchers).vouchers { <VoucherRow voucher={voucher}/> }
      </ul>
    }
    match @editing {
      :nothing => {}
      :new => <VoucherForm voucher={none} key={0} on.close={@editing = :nothing}/>
      :existing(voucher) => <VoucherForm
        voucher={voucher}
        key={voucher.id}
        on.close={@editing = :nothing}
      />
    }
  </section>
}

view VoucherRow(voucher: Voucher) {
  live is_expired = voucher.last_day < ship.today
  live split = split_of_voucher(voucher.id, ship.plan, ship.expiring)

  <li class.over={@is_expired}>
    <span class="emblem voucher"><Icon name={icons.ticket}/></span>
    <div class="names">
      <b>{voucher.name}</b>
      if @is_expired {
        <small>
          "Ended {words.when(voucher.last_day, ship.today)}, with {words.size(voucher.left)} unused"
        </small>
      } else {
        <small>
          "{words.size(voucher.left)} left · ends {words.when(voucher.last_day, ship.today)}"
        </small>
        if voucher.left > 0 { <Shares split={@split}/> }
      }
    </div>
    <button
      class="ghost icon"
      aria-label="Edit {voucher.name}"
      on.click={@editing = :existing(voucher)}
    >
      <Icon name={icons.pencil}/>
    </button>
  </li>
}

view Shares(split: Split) {
  live parts = [
    (split.calls, "for calls"),
    (split.downloads, "for downloads"),
    (split.expiring, "would expire"),
    (split.spare_past_port, "spare"),
  ]
    .filter(((amount, _)) => amount > 0)
    .map(((amount, use)) => "{words.size(amount)} {use}")

  <div class="meter" aria-hidden="true">
    <span class="fill-calls" style.flex-grow={split.calls}></span>
    <span class="fill-downloads" style.flex-grow={split.downloads}></span>
    <span class="fill-expiring" style.flex-grow={split.expiring}></span>
    <span class="fill-spare" style.flex-grow={split.spare_past_port}></span>
  </div>
  <small>{@parts.join(" · ")}</small>
}
