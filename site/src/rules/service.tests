import ./samples { day, january, spell }

test "a spell takes off both its first day and its last" {
  expect january.days() == 31
  expect january.days_in_service([]) == 31
  expect january.days_in_service([spell("2027-01-10", "2027-01-10")]) == 30
  expect january.days_in_service([spell("2027-01-10", "2027-01-14")]) == 26
}

test "a day that two spells share is taken off once, in whichever order they come" {
  (early, late) = (spell("2027-01-10", "2027-01-14"), spell("2027-01-13", "2027-01-20"))
  expect january.days_in_service([early, late]) == 20
  expect january.days_in_service([late, early, early]) == 20
}

test "only the days inside the period count" {
  expect january.days_in_service([spell("2026-12-20", "2027-01-02")]) == 29
  expect january.days_in_service([spell("2027-01-31", "9999-12-31")]) == 30
  expect january.days_in_service([spell("2027-02-01", "2027-02-09")]) == 31
  expect january.days_in_service([spell("0001-01-01", "9999-12-31")]) == 0
}

test "a leap year is a period" {
  expect Period { first: day("2028-01-01"), last: day("2028-12-31") }.days_in_service([]) == 366
}

fn after(first: Str, last: Str) -> Text {
  next = Period { first: day(first), last: day(last) }.next() else return "none"
  "{next.first} {next.last}"
}

test after {
  "2026-12-01", "2026-12-31" => "2027-01-01 2027-01-31"
  "2027-01-01", "2027-01-31" => "2027-02-01 2027-02-28"
  "2028-01-01", "2028-01-31" => "2028-02-01 2028-02-29"
  "2027-02-01", "2027-02-28" => "2027-03-01 2027-03-31"
  "2026-10-01", "2026-12-31" => "2027-01-01 2027-03-31"
  "2027-01-01", "2027-12-31" => "2028-01-01 2028-12-31"
  "2026-12-10", "2026-12-19" => "2026-12-20 2026-12-29"
  "2028-02-01", "2028-02-28" => "2028-02-29 2028-03-27"
  "2027-01-02", "2027-01-31" => "2027-02-01 2027-03-02"
  "2027-01-15", "2027-02-14" => "2027-02-15 2027-03-17"
  "2026-12-31", "2026-12-31" => "2027-01-01 2027-01-01"
  "9999-11-01", "9999-11-30" => "9999-12-01 9999-12-31"
  "9999-10-01", "9999-11-30" => "none"
  "9999-12-10", "9999-12-21" => "none"
  "9999-12-01", "9999-12-31" => "none"
}

test "whole months are followed by as many, from any month of any kind of year" {
  for start in 0..60 {
    month = day("2096-01-01").year_month().plus_months(start) else panic("that's a month")
    for count in 1..=12 {
      months = month.through(month.plus_months(2 * count - 1) else panic("that's a month"))
      expect after("{month.first_day()}", "{months[count - 1].last_day()}")
        == "{months[count].first_day()} {months[2 * count - 1].last_day()}"
    }
  }
}
