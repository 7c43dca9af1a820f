// Adds a voucher, or corrects one.
import time
import ../rules/wallet { Voucher }
import ../ship
import ../typed_size { read_balance }
import ../words
import ./form { FormButtons, FormDialog, NameField, SizeField, new_id, to_date }

pub view VoucherForm(voucher: Voucher?, on.close) {
  var id = voucher?.id else new_id()
  var name = voucher?.name else ""
  var left = voucher.map(it => words.size(it.left)) else ""
  var last_day: time.Date? = voucher.map(it => to_date(it.last_day))
  var has_tried = false

  fn save() {
    @has_tried = true
    (some(amount), some(date)) = (read_balance(@left), @last_day) else return
    saved = Voucher { id: @id, name: @name.trim(), left: amount, last_day: date.day_number() }
    if await ship.make(:put_voucher(saved, voucher)) { await on.close() }
  }

  <FormDialog
    title={if voucher is none { "Add a voucher" } else { "Edit voucher" }}
    on.close={on.close()}
  >
    <form on.submit={await save()}>
      <NameField label="Name" text={edit @name} placeholder="Crew allowance"/>
      <div class="pair">
        <SizeField
          label="Data left"
          text={edit @left}
          is_wrong={@has_tried and read_balance(@left) is none}
          placeholder="500 MB"
        />
        <label>"Last day it works" <input required type="date" value={edit @last_day}/></label>
      </div>
      <small class="muted">
        "If your provider’s day ends earlier than the ship’s, enter the day before. "
        "If your provider shows another balance later, correct it here."
      </small>
      <FormButtons submit="Save voucher" on.cancel={on.close()}>
        if voucher is some(seen) {
          <button
            type="button"
            class="ghost danger remove"
            on.click={if await ship.make(:remove_voucher(seen)) { await on.close() }}
          >
            "Remove"
          </button>
        }
      </FormButtons>
    </form>
  </FormDialog>
}
