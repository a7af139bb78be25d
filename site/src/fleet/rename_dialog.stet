import editing { Draft }
import widgets/dialog
import ../desk
import ../parts/forms { FormButtons, NameField }
import ../rules/merging { save_rename }
import ../rules/renaming { Rename }
import ../rules/units { Name }

data NewName { name: Name }

pub view RenameDialog(owner: Name, on.close) {
  var renames_at_first = desk.pool.renames_of(owner)

  // allow(unchecked-edit): The save is refused if another tab has renamed this owner.
  var draft = Draft.of(NewName { name: owner })

  fn save(typed: NewName) {
    seen = copy @renames_at_first
    rename = Rename { from: owner, to: typed.name.trim() }
    await forms.submit(pool => save_rename(edit pool, seen, rename))
    await on.close()
  }

  <dialog.AlertDialog aria-label="Rename an owner" on.close={on.close()}>
    <form edits={edit @draft} key="rename" on.submit={await save(form)}>
      <h2>"Rename {owner}"</h2>
      <NameField value={edit @draft.name}/>
      <p class="muted">
        "Their ships, all that’s due to them and their yearly totals take the new name. Closed statements keep the names that they closed with."
      </p>
      <FormButtons on.cancel={on.close()}/>
    </form>
  </dialog.AlertDialog>
}
