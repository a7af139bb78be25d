// Runs any series of closes, corrections and other changes beside a slow, plain model, which was
// written from the ticket's words and shares no arithmetic with the program.
import json
import ./books { ClosingStatement }
import ./closing { closing_statement }
import ./pool { Pool }
import ./reading { read_file }
import ./samples { close, handy, january, small_pool }
import ./service { Period, Spell }
import ./ships { Ship }
import ./statement { settle }
import ./units { Earnings, Id }

type Few = Int where 0 <= it <= 3
type Day = Int where 0 <= it <= 12

type Step =
  | close_with(Earnings)
  | correct(period: Few, earnings: Earnings)
  | correct_to_zero(period: Few)
  | put_spell(id: Few, ship: Few, first: Day, length: Day)
  | remove_spell(Few)
  | remove_ship(Few)
  | add_ship
  | sell_ship(Few)
  | weigh(crossing: Few, long_haul: Few)

// `cents` is all that she has had for the period.
data Member { ship: Id, label: Text, points: Int, days: Int, cents: Int }
data Account { period: Period, cents: Int, members: List<Member> }

fn shares_of(account: Account) -> List<Int> {
  by_points = account.cents >= 0 and account.members.any(one => one.points * one.days > 0)
  weights =
    account.members.map(one => i128(if by_points { one.points * one.days } else { one.days }))
  (total, whole) = (account.cents.abs(), weights.sum())
  if whole == 0 { return weights.map(_ => 0) }
  var shares = weights.map(weight => Int(weight * total / whole))
  order = List.filled_by(weights.size, i => i).sorted_by(i => -(weights[i] * total % whole))
  for i in order[..total - shares.sum()] { shares[i] += 1 }
  shares.map(share => if account.cents < 0 { -share } else { share })
}

fn days_worked(period: Period, ship: Id, spells: Map<Id, Spell>) -> Int {
  dates = List.filled_by(period.days(), i => period.first.plus_days(i) else panic("it's a date"))
  dates.count(
    date => not spells.any((_, one) => one.ship == ship and one.first <= date <= one.last)
  )
}

fn is_stranded(account: Account) -> Bool {
  account.cents != 0 and account.members.all(one => one.days == 0)
}

fn count_days(edit books: List<Account>, fleet: [Id], spells: Map<Id, Spell>) {
  for edit account in books {
    for edit one in account.members {
      if fleet.has(one.ship) { one.days = days_worked(account.period, one.ship, spells) }
    }
  }
}

fn due_by_model(books: [Account]) -> List<Text> {
  var due = List<Text>()
  for account in books {
    for i, share in shares_of(account) {
      one = account.members[i]
      if share == one.cents { continue }
      due.push("{account.period.first} {one.label} {one.points} {one.days} {share - one.cents}")
    }
  }

  due
}

fn due_by_program(pool: Pool) -> List<Text> {
  closing_statement(pool).corrections.flat_map(due => {
    due.entries.filter(one => one.amount != 0).map(one => {
      "{due.period.first} {one.name} of {one.owner} {one.points.units} {one.days} {one.amount.units}"
    })
  })
}

fn ship_at(pool: Pool, place: Int) -> Ship? {
  if pool.ships.is_empty() { none } else { pool.ships.values()[place % pool.ships.size] }
}

fn correct(edit pool: Pool, edit books: List<Account>, place: Int, earnings: Earnings) {
  if books.is_empty() { return }
  at = place % books.size
  corrected = Account { ..books[at], cents: earnings.units }
  if is_stranded(corrected) {
    expect pool.correct_earnings(corrected.period, earnings) fails :no_ship_in_service(_)
  } else {
    pool.correct_earnings(corrected.period, earnings)
    books[at] = corrected
  }
}

fn close_both(edit pool: Pool, edit books: List<Account>) {
  members = settle(pool, pool.weights).lines.map(line => Member {
    ship: line.ship.id,
    label: "{line.ship.name} of {line.ship.owner}",
    points: line.points.units,
    days: days_worked(pool.period, line.ship.id, pool.spells),
    cents: 0,
  })

  opened = Account { period: pool.period, cents: pool.earnings.units, members }
  if is_stranded(opened) {
    expect close(edit pool) fails :no_ship_in_service(_)
    return
  }

  close(edit pool)
  books.push(opened)
  for edit account in books {
    for i, share in shares_of(account) { account.members[i].cents = share }
  }
}

fn put_spell(edit pool: Pool, edit books: List<Account>, spell: Spell) {
  var spells = copy pool.spells, after = copy books
  spells[spell.id] = spell
  count_days(edit after, pool.ships.keys(), spells)
  if after.any(is_stranded) {
    expect pool.put_spell(spell) fails :no_ship_in_service(_)
  } else {
    pool.put_spell(spell)
  }
}

fn run(edit pool: Pool, edit books: List<Account>, step: Step, number: Size) {
  match step {
    :close_with(earnings) => {
      pool.earnings = earnings
      close_both(edit pool, edit books)
    }
    :correct(place, earnings) => correct(edit pool, edit books, place, earnings)
    :correct_to_zero(place) => correct(edit pool, edit books, place, 0)
    :put_spell(id, place, start, length) => {
      ship = ship_at(pool, place) else return
      first = january.first.plus_days(start) else panic("it's a date")
      last = first.plus_days(length) else panic("it's a date")
      put_spell(edit pool, edit books, Spell { id, ship: ship.id, reason: "Repairs", first, last })
    }
    :remove_spell(id) => pool.remove_spell(id)
    :remove_ship(place) => pool.remove_ship((ship_at(pool, place) else return).id)
    :add_ship =>
      pool.put_ship(Ship { id: 10 + number, name: "No. {number}", owner: "Cy", particulars: handy })
    :sell_ship(place) => {
      ship = ship_at(pool, place) else return
      pool.put_ship(Ship { ..ship, name: "No. {number}", owner: "Buyer {number}" })
    }
    :weigh(crossing, long_haul) => {
      pool.set_weight(1, crossing)
      pool.set_weight(2, long_haul)
    }
  }

  count_days(edit books, pool.ships.keys(), pool.spells)
}

// The periods last three days, so that spells often cover one whole, or touch several.
test "what's due and what's refused match the model, and no closed statement changes" (
  steps: List<Step>,
) {
  var pool = small_pool(), books = List<Account>(), statements = List<ClosingStatement>()
  pool.set_period(Period { ..january, last: january.first.plus_days(2) else panic("it's a date") })
  for number, step in [Step.close_with(1000)] + steps {
    run(edit pool, edit books, step, number)
    if books.size > statements.size { statements.push(pool.closed[statements.size].statement) }
    expect due_by_program(pool) == due_by_model(books)
    expect pool.closed.map(closed => closed.statement) == statements
  }

  // All that the statements have paid for a period is what the model has paid.
  settled = statements.flat_map(statement => [statement.shares] + statement.corrections)
  for account in books {
    entries = settled.filter(one => one.period == account.period).flat_map(one => one.entries)
    for member in account.members {
      expect entries.filter(one => one.ship == member.ship).sum(one => one.amount.units)
        == member.cents
    }
  }

  expect read_file(json.encode(pool)) == pool
}
