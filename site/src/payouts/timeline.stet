// One ship's period as a bar, with a gap for each spell out of service.
import ../desk
import ../parts/show
import ../rules/ships { Ship }
import ../rules/units { Id }

pub view Timeline(ship: Ship, on.edit: Id) {
  period = desk.pool.period

  <div class="timeline owner-{show.owner_colour(ship.owner)}" style.--days={period.days()}>
    for spell in desk.pool.spells_of(ship.id) {
      days = period.days_lost_to(spell)
      if days == 0 { continue }
      <button
        class="plain spell"
        aria-label="{ship.name}: {spell.reason}"
        data-tip="{spell.reason}, {days.with_noun("day", "days")}"
        style.--from={max(0, period.offset_of(spell.first))}
        style.--length={days}
        on.click={on.edit(spell.id)}
      ></button>
    }
  </div>
}
