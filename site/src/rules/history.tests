// Runs any series of closes, corrections, renames and other changes beside a slow, plain model,
// which was written from the rules' words and shares no arithmetic with the program.
import json
import ./books { ClosingStatement }
import ./closing { closing_statement }
import ./dues { dues_in_year, years_of }
import ./pool { Pool }
import ./reading { read_file }
import ./reckoning { reckon }
import ./renaming { Rename }
import ./samples { close, handy, january, small_pool }
import ./service { Period, Spell }
import ./ships { Ship }
import ./units { Earnings, Id, Name }

type Few = Int where 0 <= it <= 3
type Day = Int where 0 <= it <= 12

// There are few names, so that they often clash, and are often freed and used again.
table Company | title: Name {
  ann         | "Ann"
  loud_ann    | "ANN"
  bo          | "Bo"
  cy          | "Cy"
  di          | "Di"
}

type Step =
  | close_with(Earnings)
  | correct(period: Few, earnings: Earnings)
  | correct_to_zero(period: Few)
  | put_spell(id: Few, ship: Few, first: Day, length: Day)
  | remove_spell(Few)
  | remove_ship(Few)
  | add_ship
  | enter_again(Few)
  | sell_ship(Few)
  | give_ship(ship: Few, owner: Company)
  | rename(ship: Few, to: Company)
  | weigh(crossing: Few, long_haul: Few)

// `cents` is all that she has had for the period. Once she `has_left`, her days stay as they were.
data Member {
  ship: Id,
  name: Text,
  owner: Int,
  spelling: Text,
  points: Int,
  days: Int,
  cents: Int,
  has_left: Bool = false,
}

data Account { period: Period, cents: Int, members: List<Member> }

// The model knows an owner by a number, and this has the number for each name, in lower case.
data Register { numbers: Map<Text, Int> = Map(), count: Int = 0 }

fn Register.number_of(edit self, name: Str) -> Int {
  @count += 1
  @numbers.get_or_insert(name.lower_ascii(), @count)
}

fn shares_of(account: Account) -> List<Int> {
  by_points = account.cents >= 0 and account.members.any(one => one.points * one.days > 0)
  weights =
    account.members.map(one => i128(if by_points { one.points * one.days } else { one.days }))
  (total, whole) = (account.cents.abs(), weights.sum())
  if whole == 0 { return weights.map(_ => 0) }
  var shares = weights.map(weight => Int(weight * total / whole))
  order = List.filled_by(weights.size, i => i).sorted_by(i => -(weights[i] * total % whole))
  for i in order[..total - shares.sum()] { shares[i] += 1 }
  shares.map(share => if account.cents < 0 { -share } else { share })
}

fn days_worked(period: Period, ship: Id, spells: Map<Id, Spell>) -> Int {
  dates = List.filled_by(period.days(), i => period.first.plus_days(i) else panic("it's a date"))
  dates.count(
    date => not spells.any((_, one) => one.ship == ship and one.first <= date <= one.last)
  )
}

fn is_stranded(account: Account) -> Bool {
  account.cents != 0 and account.members.all(one => one.days == 0)
}

fn count_days(edit books: List<Account>, fleet: [Id], spells: Map<Id, Spell>) {
  for edit account in books {
    for edit one in account.members {
      if not fleet.has(one.ship) { one.has_left = true }
      if not one.has_left { one.days = days_worked(account.period, one.ship, spells) }
    }
  }
}

fn due_by_model(books: [Account]) -> List<Text> {
  var due = List<Text>()
  for account in books {
    for i, share in shares_of(account) {
      one = account.members[i]
      if share == one.cents { continue }
      label = "{one.name} of {one.spelling}"
      due.push("{account.period.first} {label} {one.points} {one.days} {share - one.cents}")
    }
  }

  due
}

fn due_by_program(pool: Pool) -> List<Text> {
  closing_statement(pool).corrections.flat_map(due => {
    due.entries.filter(one => one.amount != 0).map(one => {
      "{due.period.first} {one.name} of {one.owner} {one.points.units} {one.days} {one.amount.units}"
    })
  })
}

fn ship_at(pool: Pool, place: Int) -> Ship? {
  if pool.ships.is_empty() { none } else { pool.ships.values()[place % pool.ships.size] }
}

fn correct(edit pool: Pool, edit books: List<Account>, place: Int, earnings: Earnings) {
  if books.is_empty() { return }
  at = place % books.size
  corrected = Account { ..books[at], cents: earnings.units }
  if is_stranded(corrected) {
    expect pool.correct_earnings(corrected.period, earnings) fails :no_ship_in_service(_)
  } else {
    pool.correct_earnings(corrected.period, earnings)
    books[at] = corrected
  }
}

fn close_both(edit pool: Pool, edit books: List<Account>, edit register: Register) {
  members = reckon(pool, pool.weights).lines.map(line => Member {
    ship: line.ship.id,
    name: line.ship.name,
    owner: register.number_of(line.ship.owner),
    spelling: line.ship.owner,
    points: line.points.units,
    days: days_worked(pool.period, line.ship.id, pool.spells),
    cents: 0,
  })

  opened = Account { period: pool.period, cents: pool.earnings.units, members }
  if is_stranded(opened) {
    expect close(edit pool) fails :no_ship_in_service(_)
    return
  }

  close(edit pool)
  books.push(opened)
  for edit account in books {
    for i, share in shares_of(account) { account.members[i].cents = share }
  }
}

fn put_spell(edit pool: Pool, edit books: List<Account>, spell: Spell) {
  var spells = copy pool.spells, after = copy books
  spells[spell.id] = spell
  count_days(edit after, pool.ships.keys(), spells)
  if after.any(is_stranded) {
    expect pool.put_spell(spell) fails :no_ship_in_service(_)
  } else {
    pool.put_spell(spell)
  }
}

fn rename_both(
  edit pool: Pool,
  edit books: List<Account>,
  edit register: Register,
  rename: Rename,
) {
  (owner, other) = (register.number_of(rename.from), register.number_of(rename.to))
  fleet = pool.ships.values()
  numbers = fleet.map(ship => register.number_of(ship.owner))
  has_total = books.any(account => account.members.any(one => one.owner == other))
  if other != owner and (numbers.has(other) or has_total) {
    expect pool.rename_owner(rename) fails :name_of_owner | :name_of_past_owner
    return
  }

  pool.rename_owner(rename)
  _ = register.numbers.swap_remove(rename.from.lower_ascii())
  register.numbers[rename.to.lower_ascii()] = owner
  for i, ship in fleet {
    expect pool.ships[ship.id]
      == if numbers[i] == owner { Ship { ..ship, owner: rename.to } } else { ship }
  }

  for edit account in books {
    for edit one in account.members {
      if one.owner == owner { one.spelling = rename.to }
    }
  }
}

// Each owner has one total, of all that their ships have had.
fn expect_totals(pool: Pool, books: [Account], register: Register) {
  var by_model = Map<Int, Int>(), by_program = Map<Int, Int>()
  for one in books.flat_map(account => account.members) {
    by_model.get_or_insert(one.owner, 0) += one.cents
  }

  for year in years_of(pool.closed) {
    for _, due in dues_in_year(pool.closed, year) {
      by_program.get_or_insert(register.numbers[due.owner.lower_ascii()], 0) += due.total().units
    }
  }

  expect by_program == by_model
}

fn run(
  edit pool: Pool,
  edit books: List<Account>,
  edit register: Register,
  step: Step,
  number: Size,
) {
  match step {
    :close_with(earnings) => {
      pool.earnings = earnings
      close_both(edit pool, edit books, edit register)
    }
    :correct(place, earnings) => correct(edit pool, edit books, place, earnings)
    :correct_to_zero(place) => correct(edit pool, edit books, place, 0)
    :put_spell(id, place, start, length) => {
      ship = ship_at(pool, place) else return
      first = january.first.plus_days(start) else panic("it's a date")
      last = first.plus_days(length) else panic("it's a date")
      put_spell(edit pool, edit books, Spell { id, ship: ship.id, reason: "Repairs", first, last })
    }
    :remove_spell(id) => pool.remove_spell(id)
    :remove_ship(place) => pool.remove_ship((ship_at(pool, place) else return).id)
    :add_ship =>
      pool.put_ship(Ship { id: 10 + number, name: "No. {number}", owner: "Cy", particulars: handy })
    // A form that's open when its ship is removed adds her again, with the id that she had.
    :enter_again(place) => {
      ship = ship_at(pool, place) else return
      pool.remove_ship(ship.id)
      count_days(edit books, pool.ships.keys(), pool.spells)
      pool.put_ship(ship)
    }
    :sell_ship(place) => {
      ship = ship_at(pool, place) else return
      pool.put_ship(Ship { ..ship, name: "No. {number}", owner: "Buyer {number}" })
    }
    :give_ship(place, owner) =>
      pool.put_ship(Ship { ..(ship_at(pool, place) else return), owner: owner.title })
    :rename(place, to) => {
      rename = Rename { from: (ship_at(pool, place) else return).owner, to: to.title }
      rename_both(edit pool, edit books, edit register, rename)
    }
    :weigh(crossing, long_haul) => {
      pool.set_weight(1, crossing)
      pool.set_weight(2, long_haul)
    }
  }

  count_days(edit books, pool.ships.keys(), pool.spells)
}

// The periods last three days, so that spells often cover one whole, or touch several.
test "what's due and what's refused match the model, and no closed statement changes" (
  steps: List<Step>,
) {
  var pool = small_pool(), books = List<Account>(), statements = List<ClosingStatement>()
  var register = Register {}
  pool.set_period(Period { ..january, last: january.first.plus_days(2) else panic("it's a date") })
  for number, step in [Step.close_with(1000)] + steps {
    run(edit pool, edit books, edit register, step, number)
    if books.size > statements.size { statements.push(pool.closed[statements.size].statement) }
    expect due_by_program(pool) == due_by_model(books)
    expect pool.closed.map(closed => closed.statement) == statements
    expect_totals(pool, books, register)
  }

  // All that the statements have paid for a period is what the model has paid.
  settled = statements.flat_map(statement => [statement.shares] + statement.corrections)
  for account in books {
    entries = settled.filter(one => one.period == account.period).flat_map(one => one.entries)
    for member in account.members {
      expect entries.filter(one => one.ship == member.ship).sum(one => one.amount.units)
        == member.cents
    }
  }

  expect read_file(json.encode(pool)) == pool

  // Earlier versions saved the same, but for the ships that have returned.
  earlier = json.encode(pool).replace(",\"returned\":{json.encode(pool.returned)}", "")
  reopened = read_file(earlier)
  expect not earlier.contains("returned") and closing_statement(reopened) == closing_statement(pool)
  expect reopened.closed == pool.closed and read_file(json.encode(reopened)) == reopened
}
