// The bar along the top, and whatever else every screen has.
import icons { Icon }
import router
import widgets/dialog
import widgets/shortcuts
import widgets/toasts
import widgets/tooltips
import ./desk
import ./pool_file { PoolFileDialog }
import ./storage/notices { UnkeptNotice, UnreadTexts }

type Shortcut = undo | redo

const commands: List<shortcuts.Command<Shortcut>> = [
  shortcuts.Command { id: Shortcut.undo, label: "Undo", keys: "mod+z" },
  shortcuts.Command { id: Shortcut.redo, label: "Redo", keys: "mod+shift+z" },
]

pub view Frame(children: view()) {
  var listener = shortcuts.Listener()

  <div
    class="shell"
    on.keydown={match @listener.press(event, commands) else return {
      :undo => desk.undo_step()
      :redo => desk.redo_step()
    }}
  >
    <header class="dark">
      <a class="brand" href="/"><Icon name={icons.ship_wheel}/><span>"Tanker Pool Points"</span></a>
      <Sections/>
      <div class="row tools">
        <UndoButtons/>
        <button class="ghost" aria-label="Your pool" on.click={pool_file.open()}>
          <Icon name={icons.folder_open}/><span class="wide-only">"Your pool"</span>
        </button>
      </div>
    </header>
    <main class="flow">
      <UnreadTexts/>
      <UnkeptNotice/>
      children()
    </main>
    <PoolFileDialog/>
    <dialog.ConfirmDialog/>
    <toasts.ToastList/>
    <tooltips.Tooltips/>
  </div>
}

view Sections() {
  <nav>
    <Section href="/"><Icon name={icons.trophy}/>"Points"</Section>
    <Section href="/compare"><Icon name={icons.scale}/>"Compare"</Section>
    <Section href="/payouts"><Icon name={icons.hand_coins}/>"Payouts"</Section>
    <Section href="/history"><Icon name={icons.archive}/>"History"</Section>
    <Section href="/fleet"><Icon name={icons.ship}/>"Fleet"</Section>
    <Section href="/voyages"><Icon name={icons.route}/>"Voyages"</Section>
    <Section href="/ports"><Icon name={icons.anchor}/>"Ports"</Section>
  </nav>
}

view Section(href: Href, children: view()) {
  live here = "/{router.segments().first() else ""}"

  <a href={href} aria-current={if @here == "{href}" { "page" }}>
    children()
  </a>
}

view UndoButtons() {
  <button
    class="ghost icon"
    aria-label="Undo"
    data-tip="Undo"
    disabled={not desk.can_undo}
    on.click={desk.undo_step()}
  >
    <Icon name={icons.undo_2}/>
  </button>
  <button
    class="ghost icon"
    aria-label="Redo"
    data-tip="Redo"
    disabled={not desk.can_redo}
    on.click={desk.redo_step()}
  >
    <Icon name={icons.redo_2}/>
  </button>
}
