// Each saved weighting, with what every owner gains by it and where the chosen ship overtakes.
import fields
import icons { Icon }
import extra/data_table { actions_column, column }
import ../desk
import ../parts/basis { BasisNotice, DaysAloneNotice }
import ../parts/forms
import ../parts/gain { BenchmarkPicker, Gain, NoEarningsNotice }
import ../parts/listing { Listing }
import ../parts/show
import ../rules/duel { duel }
import ../rules/pool { Weighting }
import ../rules/rating { Weighted }
import ../rules/reckoning { reckon }
import ../rules/ships { Ship }
import ../rules/units { Id, Usd }

// An owner's column is known by the owner's name after this, so it can't be taken for another.
const owner_prefix = "owner:"

data WeightingRow { id: Id, name: Text, is_by_days_alone: Bool, gains: Map<Text, Usd> = Map() }
WeightingRow is fields.Fields { skip gains }

pub view Weightings(pair: (Ship, Ship)?) {
  live rows = desk.pool.weightings.values().map(row_for)
  live table = data_table.table(@rows, row => "{row.id}", columns(pair))

  <section class="panel weightings">
    <header><h2>"Who gains by each saved weighting"</h2><BenchmarkPicker/></header>
    if desk.is_loss { <BasisNotice/> }
    if desk.has_money_to_share {
      <DaysAloneNotice names={@rows.filter(row => row.is_by_days_alone).map(row => row.name)}/>
    } else {
      <NoEarningsNotice/>
    }
    <Listing
      rows={@table}
      label="Saved weightings"
      pins_first={true}
      has_amounts={true}
      empty="Save some weights on the Points screen, and they’ll be compared here."
    >
      view cell(row, field) {
        weighting = desk.pool.weightings.get(row.id) else return
        match field {
          "name" => <Title weighting={weighting}/>
          "overtakes" => if pair is some((chaser, leader)) {
            <Overtakes
              chaser={chaser}
              leader={leader}
              basket={desk.pool.basket(weighting.weights)}
            />
          }
          "actions" => <Buttons weighting={weighting}/>
          else => if field.strip_prefix(owner_prefix) is some(owner)
              and row.gains.get(owner) is some(gain) {
            <Gain amount={gain}/>
          }
        }
      }
    </Listing>
  </section>
}

fn row_for(weighting: Weighting) -> WeightingRow {
  reckoning = reckon(desk.pool, weighting.weights)
  WeightingRow {
    id: weighting.id,
    name: weighting.name,
    is_by_days_alone: reckoning.basis is :days_alone,
    gains: reckoning.gains_over(desk.benchmark_reckoning),
  }
}

fn columns(pair: (Ship, Ship)?) -> List<data_table.Column> {
  var all: List<data_table.Column> = [column("name", "Weighting", cell_class: "wrap")]
  if desk.has_money_to_share {
    for owner in desk.owners {
      all.push(column("{owner_prefix}{owner}", owner, numeric: true, has_data: false))
    }
  }

  if pair is some((chaser, _)) {
    all.push(column("overtakes", "{chaser.name} overtakes", numeric: true, has_data: false))
  }

  all + [actions_column("Actions", width: 120)]
}

view Title(weighting: Weighting) {
  <strong>{weighting.name}</strong>
  <span class="mix" aria-hidden="true">
    for i, item in desk.pool.basket(weighting.weights) key item.route.voyage.id {
      <span
        class="voyage-{show.voyage_colour(i)}"
        style.flex-grow={item.weight}
        data-tip={item.route.voyage.name}
      ></span>
    }
  </span>
}

view Overtakes(chaser: Ship, leader: Ship, basket: List<Weighted>) {
  live outcome = duel(chaser.particulars, leader.particulars, basket)

  if @outcome.passes.first_where(pass => pass.by is :chaser) is some(pass) {
    "at " <strong>{show.fuel_price(pass.price)}</strong>
  } else if @outcome.first_ahead is not some(:chaser) {
    <span class="muted">"Never"</span>
  } else if @outcome.passes.first() is some(pass) {
    <span class="muted overtaken">"Starts ahead, overtaken at {show.fuel_price(pass.price)}"</span>
  } else {
    <span class="muted">"Starts ahead"</span>
  }
}

view Buttons(weighting: Weighting) {
  <span class="buttons">
    if desk.pool.is_using(weighting) {
      <span class="badge primary">"In use"</span>
    } else {
      <button class="small" aria-label="Use {weighting.name}" on.click={desk.use(weighting)}>
        "Use"
      </button>
    }
    <button
      class="ghost icon small"
      aria-label="Remove {weighting.name}"
      data-tip="Remove"
      on.click={remove(weighting)}
    >
      <Icon name={icons.trash_2}/>
    </button>
  </span>
}

fn remove(weighting: Weighting) {
  forms.remove(weighting.name, pool => pool.remove_weighting(weighting.id))
}
