// The saved weightings, as buttons that put one in use, and the dialog that saves another.
import icons { Icon }
import widgets/dialog
import widgets/toasts
import ../desk
import ../parts/forms { Field }
import ../rules/units { Name }

pub view SavedWeightings() {
  var is_saving = false

  <div class="chips" role="group" aria-label="Saved weightings">
    for _, weighting in desk.pool.weightings {
      <button
        class="small"
        aria-pressed={desk.pool.is_using(weighting)}
        on.click={desk.use(weighting)}
      >
        {weighting.name}
      </button>
    }
    <button class="small ghost" on.click={@is_saving = true}>
      <Icon name={icons.bookmark_plus}/>"Save these weights"
    </button>
  </div>
  if @is_saving { <SaveDialog on.close={@is_saving = false}/> }
}

view SaveDialog(on.close) {
  var typed = ""
  live replaced = desk.pool.weighting_named(@typed.trim())

  fn save(name: Name) {
    // The change is made to the newest saved pool, whose weights this tab may not have shown.
    (id, shown, warned_of) = (desk.new_id(), copy desk.pool.weights, copy @replaced)
    desk.change(pool => pool.save_weighting(id, name, shown))
    if warned_of is none and desk.pool.weighting_named(name) is some(saved) and saved.id != id {
      toasts.show(
        "That replaced another tab’s weighting of the same name. You can undo it.",
        kind: :warning,
      )
    }

    on.close()
  }

  <dialog.Dialog aria-label="Save these weights" on.close={on.close()}>
    <form on.submit={save(form)}>
      <h2>"Save these weights"</h2>
      <Field label="Name">
        <input name="name" autocomplete="off" autofocus on.input={@typed = value}/>
        if @replaced is some(weighting) { <small>"This replaces “{weighting.name}”."</small> }
      </Field>
      <footer>
        <button type="button" on.click={on.close()}>"Cancel"</button>
        <button class="primary">
          if @replaced is none { "Save" } else { "Replace" }
        </button>
      </footer>
    </form>
  </dialog.Dialog>
}
