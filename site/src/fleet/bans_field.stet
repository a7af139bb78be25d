import editing { Draft }
import text_search
import widgets/combobox { MultiSelect, Option }
import ../desk
import ../rules/ship_form { BanEdits }
import ../rules/units { Id }

const bans_label = "Ports that refuse her, whatever her size"

// Shows the `draft`'s bans with the `edits` laid over them. It never changes the draft, which takes
// a list as one field, and would stop following other tabs once that was edited.
pub view BansField(edit draft: Draft<List<Id>>, edit edits: BanEdits) {
  live unedited = @draft.value() else []
  live bans = @edits.laid_over(@unedited)

  fn choose(ports: [Option]) {
    // These aren't shown, but count again if another tab undoes the removal.
    by_removed_ports = @bans.filter(id => not desk.pool.ports.has(id))
    @edits = BanEdits { ..@edits, was: @unedited, now: ports_among(ports) + by_removed_ports }
  }

  // A message is put after the label, and so under the whole box. Without `for` and `aria-label`,
  // that label would belong to the first chosen port's button, and have her bans in its words.
  <div class="form-field bans">
    <label for="bans">
      {bans_label}
      <MultiSelect
        id="bans"
        aria-label={bans_label}
        form-part={edit @draft}
        chosen={port_options(id => @bans.has(id))}
        options={port_options(_ => true)
          .filter(port => text_search.contains(port.label, @edits.typed))}
        on.search={@edits.typed = value}
        on.change={choose(value)}
      />
    </label>
  </div>
}

fn port_options(is_wanted: fn(Id) -> Bool) -> List<Option> {
  ports = desk.pool.ports.values().filter(port => is_wanted(port.id))
  ports.map(port => Option { value: "{port.id}", label: port.name })
}

fn ports_among(chosen: [Option]) -> List<Id> {
  desk.pool.ports.keys().filter(id => chosen.any(option => option.value == "{id}"))
}
