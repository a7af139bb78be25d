import widgets/dialog
import ../parts/forms
import ../parts/terms { Terms }
import ../rules/books { ClosingStatement }
import ../rules/dues { adjustments_in }

// `shown` is the statement as it was when this opened, and doesn't follow another tab's changes.
pub view CloseDialog(shown: ClosingStatement, on.close) {
  live adjustments = adjustments_in(shown).size

  fn confirm() {
    statement = copy shown
    await forms.submit(pool => pool.close(statement))
    await on.close()
  }

  <dialog.AlertDialog aria-label="Close this period?" on.close={on.close()}>
    <form on.submit={await confirm()}>
      <h2>"Close this period?"</h2>
      <Terms statement={shown}/>
      if @adjustments > 0 {
        <p>"{@adjustments.with_noun("adjustment closes", "adjustments close")} with it."</p>
      }
      <p class="muted">
        "That fixes its statement, and opens the next period. You can undo it until you reload or close the page, or change the pool in another tab. After that it’s final."
      </p>
      <footer>
        <button type="button" on.click={on.close()}>"Cancel"</button>
        <button class="primary">"Close the period"</button>
      </footer>
    </form>
  </dialog.AlertDialog>
}
