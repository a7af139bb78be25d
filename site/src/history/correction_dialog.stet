import editing { Draft }
import widgets/dialog
import ../desk
import ../parts/forms { FormButtons, NumberField }
import ../parts/money { Money }
import ../parts/show
import ../rules/books { ClosedPeriod }
import ../rules/merging { save_correction }
import ../rules/units { Earnings }

data Correction { earnings: Earnings }

// `opened` is the period as it was when this opened. Another tab may undo its close.
pub view CorrectionDialog(opened: ClosedPeriod, on.close) {
  live saved = Correction {
    earnings: desk.pool.closed.first_where(closed => closed.period() == opened.period())?.earnings
      else opened.earnings,
  }

  // allow(unchecked-edit): Only what was changed here is saved, and the later save wins.
  var draft = Draft.of(@saved)

  fn save(correction: Correction) {
    (period, was) = (opened.period(), copy @saved.earnings)
    await forms.submit(pool => save_correction(edit pool, period, was, correction.earnings))
    await on.close()
  }

  <dialog.AlertDialog aria-label="Corrected earnings" on.close={on.close()}>
    <form edits={edit @draft} key="correction" on.submit={await save(form)}>
      <h2>"Corrected earnings"</h2>
      // A phone's keypad for decimals has no minus sign.
      <NumberField
        label="The pool’s net earnings"
        unit="$"
        inputmode="text"
        autofocus
        value={edit @draft.earnings}
      />
      <p class="muted">
        "{show.period(opened.period())} closed with "
        <Money amount={opened.statement.shares.earnings}/>
        ". Its statement stays as it is, and each ship’s adjustment is due with the open period."
      </p>
      <FormButtons on.cancel={on.close()}/>
    </form>
  </dialog.AlertDialog>
}
