// Saves the pool to a file, and replaces it with one from a file, an empty one or the example.
import browser
import icons { Icon }
import json
import locale
import time
import uploads
import widgets/dialog
import widgets/toasts
import ./desk
import ./parts/show
import ./rules/example { example_pool }
import ./rules/pool { Pool }
import ./rules/reading { Fault, read_file }
import ./rules/service { Period }

var is_open = false

pub fn open() { @is_open = true }

pub view PoolFileDialog() {
  if not @is_open { return }
  <dialog.Dialog aria-label="Your pool" on.close={@is_open = false}>
    <uploads.DropZone class="stack" on.files={for file in value { read(file) }}>
      <h2>"Your pool"</h2>
      <p class="muted">
        "It’s kept in this browser, and is sent nowhere. Save it to a file to keep a copy, or to pass it to an owner."
      </p>
      <div class="fields">
        <button on.click={download()}><Icon name={icons.download}/>"Save to a file"</button>
        <uploads.FileButton
          accept=".json"
          multiple={false}
          on.files={for file in value { read(file) }}
        >
          <Icon name={icons.folder_open}/>"Open a file"
        </uploads.FileButton>
        <button on.click={replace_with(Pool(this_month()), "an empty one")}>
          <Icon name={icons.file_plus}/>"Start empty"
        </button>
        <button on.click={replace_with(example_pool(), "the example")}>
          <Icon name={icons.ship}/>"Load the example"
        </button>
      </div>
      <div class="row"><button class="ghost end" on.click={@is_open = false}>"Close"</button></div>
    </uploads.DropZone>
  </dialog.Dialog>
}

pub fn download() {
  Files.download(File([json.encode(desk.pool)], "tanker-pool.json"))
}

action read(file: File) {
  skip if running

  text = await Files.read_text(file) else ""
  pool = read_file(text) catch fault {
    return toasts.show("That file {describe(fault)}, so nothing has changed.", kind: :error)
  }

  replace_with(pool, "the one in that file")
}

fn describe(fault: Fault) -> Text {
  match fault {
    :unknown_field(name) => "has a field that this page doesn’t know, “{name}”"
    :clash(:same_name(kind, name)) => "has two {kind} named “{name}”"
    :clash(:two_spellings(first, second)) => "spells an owner both “{first}” and “{second}”"
    :history(:overlap(earlier, later)) => "has periods that overlap or are out of order, {show.period(earlier)} and {show.period(later)}"
    :history(:joins_owners(first, second)) =>
      "has renames that make “{first}” and “{second}” into one owner"
    :history(:keeps_days_of(ship)) => "keeps days for “{ship}”, who is still in the fleet"
    :history(:does_not_add_up(period)) =>
      "has a statement that doesn’t add up, for {show.period(period)}"
    :not_a_pool => "isn’t a pool that this page saved"
  }
}

action replace_with(other: Pool, description: Text) {
  skip if running

  is_sure = await dialog.confirm(
    "Replace this pool with {description}?",
    detail: "You can undo that until you reload or close the page, or change the pool in another tab.",
    accept: "Replace",
    is_destructive: true,
  )

  if is_sure {
    @is_open = false
    replacement = copy other
    desk.change(pool => pool = replacement)
  }
}

fn this_month() -> Period {
  month = (locale.local_date(Clock.now()) else time.date(Clock.now())).year_month()
  Period { first: month.first_day(), last: month.last_day() }
}
