import ./samples { day, january, spell }

test "a spell takes off both its first day and its last" {
  expect january.days() == 31
  expect january.days_in_service([]) == 31
  expect january.days_in_service([spell("2027-01-10", "2027-01-10")]) == 30
  expect january.days_in_service([spell("2027-01-10", "2027-01-14")]) == 26
}

test "a day that two spells share is taken off once, in whichever order they come" {
  (early, late) = (spell("2027-01-10", "2027-01-14"), spell("2027-01-13", "2027-01-20"))
  expect january.days_in_service([early, late]) == 20
  expect january.days_in_service([late, early, early]) == 20
}

test "only the days inside the period count" {
  expect january.days_in_service([spell("2026-12-20", "2027-01-02")]) == 29
  expect january.days_in_service([spell("2027-01-31", "9999-12-31")]) == 30
  expect january.days_in_service([spell("2027-02-01", "2027-02-09")]) == 31
  expect january.days_in_service([spell("0001-01-01", "9999-12-31")]) == 0
}

test "a leap year is a period" {
  expect Period { first: day("2028-01-01"), last: day("2028-12-31") }.days_in_service([]) == 366
}
