import editing { Draft }
import widgets/dialog
import ../desk
import ../parts/forms { Field, FormButtons, NumberField }
import ../rules/merging { Takings, save_takings }

pub view PeriodDialog(on.close) {
  live current = Takings { period: desk.pool.period, earnings: desk.pool.earnings }

  // The form stays with the period that it was opened for, even if another tab closes that.
  var follows = desk.pool.last_closed()
  var at_first = @current
  live saved = if @follows == desk.pool.last_closed() { @current } else { @at_first }

  // allow(unchecked-edit): Only what was changed here is saved, and the later save wins.
  var draft = Draft.of(@saved)

  fn save(takings: Takings) {
    (last_closed, was) = (copy @follows, copy @saved)
    await forms.submit(pool => save_takings(edit pool, last_closed, was, takings))
    await on.close()
  }

  <dialog.AlertDialog aria-label="Earnings to share" on.close={on.close()}>
    <form edits={edit @draft} key="takings" on.submit={await save(form)}>
      <h2>"Earnings to share"</h2>
      // A phone's keypad for decimals has no minus sign.
      <NumberField
        label="The pool’s net earnings"
        unit="$"
        inputmode="text"
        autofocus
        value={edit @draft.earnings}
      />
      <div class="fields">
        <Field label="First day"><input type="date" value={edit @draft.period.first}/></Field>
        <Field label="Last day"><input type="date" value={edit @draft.period.last}/></Field>
      </div>
      <p class="muted">"Enter a loss with a minus sign. It’s shared by days in service alone."</p>
      <FormButtons on.cancel={on.close()}/>
    </form>
  </dialog.AlertDialog>
}
