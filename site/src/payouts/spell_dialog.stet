import editing { Draft }
import time { Date }
import widgets/dialog
import ../desk
import ../parts/forms { Field, FormButtons }
import ../parts/show
import ../rules/merging { save_spell }
import ../rules/service { Spell }
import ../rules/units { Id }

// `ship` is the one to suggest for a new spell.
pub view SpellDialog(id: Id, ship: Id?, on.close) {
  live saved = desk.pool.spells.get(id)

  // allow(unchecked-edit): Only what was changed here is saved, and the later save wins.
  var draft = Draft.of(@saved).preset((edit new) => {
    new.id.set(id)
    if ship is some(suggested) {
      new.ship.set(suggested)
      new.reason.set("Repairs")
      new.first.set(desk.pool.period.first)
      new.last.set(desk.pool.period.first)
    }
  })

  fn save(spell: Spell) {
    was = copy @saved
    await forms.submit(pool => save_spell(edit pool, was, spell))
    await on.close()
  }

  fn remove() {
    spell = copy (@saved else return)
    if forms.remove(spell.reason, pool => pool.remove_spell(spell.id)) { on.close() }
  }

  <dialog.AlertDialog aria-label="Days out of service" on.close={on.close()}>
    <form edits={edit @draft} key={id} on.submit={await save(form)}>
      <h2>"Days out of service"</h2>
      <div class="fields">
        <Field label="Which ship">
          <select value={edit @draft.ship}>
            for ship_id, choice in desk.pool.ships {
              <option value={ship_id}>{choice.name}</option>
            }
          </select>
        </Field>
        <Field label="Why"><input autocomplete="off" autofocus value={edit @draft.reason}/></Field>
        <Field label="First day out"><input type="date" value={edit @draft.first}/></Field>
        <Field label="Last day out"><input type="date" value={edit @draft.last}/></Field>
      </div>
      <ClosedNotice first={@draft.first.value()} last={@draft.last.value()} saved={@saved}/>
      <FormButtons can_remove={@saved is not none} on.remove={remove()} on.cancel={on.close()}/>
    </form>
  </dialog.AlertDialog>
}

// Moving a spell out of a closed period corrects it too, so the saved dates count as well.
view ClosedNotice(first: Date?, last: Date?, saved: Spell?) {
  live touched = desk.pool.closed.map(closed => closed.period()).filter(period => {
    (first is some(from) and last is some(to) and period.touches(from, to))
      or (saved is some(spell) and period.touches(spell.first, spell.last))
  })

  if @touched.is_empty() { return }

  <p class="alert warning" role="status">
    if @touched is [period] {
      "This touches a closed period, {show.period(period)}. "
    } else {
      "This touches {@touched.size} closed periods. "
    }
    "If it changes anyone’s share there, the adjustments are due with the open period."
  </p>
}
