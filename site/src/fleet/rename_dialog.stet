import editing { Draft }
import widgets/dialog
import ../parts/forms { FormButtons, NameField }
import ../rules/renaming { Rename }
import ../rules/units { Name }

data NewName { name: Name }

pub view RenameDialog(owner: Name, on.close) {
  var draft = Draft.of(NewName { name: owner })

  fn save(typed: NewName) {
    rename = Rename { from: owner, to: typed.name.trim() }
    await forms.submit(pool => pool.rename_owner(rename))
    await on.close()
  }

  <dialog.AlertDialog aria-label="Rename an owner" on.close={on.close()}>
    <form edits={edit @draft} key="rename" on.submit={await save(form)}>
      <h2>"Rename {owner}"</h2>
      <NameField value={edit @draft.name}/>
      <p class="muted">
        "Their ships, all that’s due to them and their yearly totals take the new name. Closed statements keep the names that they closed with."
      </p>
      <FormButtons on.cancel={on.close()}/>
    </form>
  </dialog.AlertDialog>
}
