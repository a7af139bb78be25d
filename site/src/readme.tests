// The worked example in README.md, step by step.
import test_tabs { open_tab }
import ./driving {
  close_period, correct, enter_earnings, figures_of, open_period, owners_due, take_out,
}

with test_tabs

test "December is shared, closed and corrected as README.md shows" {
  set_time_limit(120s)
  tab = open_tab("/")
  enter_earnings(tab, "5,000,000")
  take_out(tab, "Niger Star", "2026-12-29", "2026-12-31")
  expect figures_of(tab, "Niger Star") == "28 of 31 | 149.53 | 4,186.84 | $925,136.84"
  expect owners_due(tab) == [
    "Halvorsen Tank $1,804,472.47",
    "Kallis Maritime $859,703.06",
    "Lim Brothers $987,298.16",
    "Okafor Lines $1,348,526.31",
  ]

  close_period(tab)
  correct(tab, "Dec 1, 2026 to Dec 31, 2026", "5,100,000")
  expect open_period(tab) == "$0.00 for Jan 1, 2027 to Jan 31, 2027"
  expect owners_due(tab) == [
    "Halvorsen Tank $36,089.45",
    "Kallis Maritime $17,194.06",
    "Lim Brothers $19,745.97",
    "Okafor Lines $26,970.52",
  ]
}
