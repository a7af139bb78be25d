import widgets/dialog
import ../desk
import ../parts/forms { FormButtons, NumberField }
import ../rules/service { Period }
import ../rules/units { Earnings }

pub view PeriodDialog(on.close) {
  fn save(period: Period, earnings: Earnings) {
    desk.change(pool => (pool.period, pool.earnings) = (period, earnings))
    on.close()
  }

  <dialog.AlertDialog aria-label="Earnings to share" on.close={on.close()}>
    <form on.submit={save(form)}>
      <h2>"Earnings to share"</h2>
      // A phone's keypad for decimals has no minus sign.
      <NumberField
        label="The pool’s net earnings"
        unit="$"
        name="earnings"
        inputmode="text"
        autofocus
        value={desk.pool.earnings}
      />
      <div class="fields">
        <label>"First day" <input type="date" name="first" value={desk.pool.period.first}/></label>
        <label>"Last day" <input type="date" name="last" value={desk.pool.period.last}/></label>
      </div>
      <p class="muted">"Enter a loss with a minus sign. It’s shared in the same way."</p>
      <FormButtons is_new={true} on.cancel={on.close()}/>
    </form>
  </dialog.AlertDialog>
}
