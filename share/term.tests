import ./calendar { date, month }

fn year_then_half() -> Term { Term { ends_on: date("2027-06-30"), extensions: [12, 6] } }

test "a contract fits the month after each of its possible ends" {
  expect year_then_half().extensions_needed(month("2027-07")) == 0
  expect year_then_half().extensions_needed(month("2028-07")) == 1
  expect year_then_half().extensions_needed(month("2029-01")) == 2
}

test "an extension can't be skipped or taken in part" {
  expect not year_then_half().fits(month(each("2028-01", "2028-10")))
}

test "a gap or an overlap doesn't fit, however small" {
  expect not year_then_half().fits(month(each("2027-06", "2027-08", "2029-02")))
  expect not Term { ends_on: date(each("2027-06-29", "2027-07-01")) }.fits(month("2027-07"))
}

test "a contract hands over on the start's first day, and only from its saved last day" {
  expect not year_then_half().has_handed_over(month("2027-07"), date("2027-06-30"))
  expect year_then_half().has_handed_over(month("2027-07"), date(each("2027-07-01", "2199-12-31")))
  expect not year_then_half().has_handed_over(month("2028-07"), date("2028-07-01"))
}

test "a miss has the nearest end on each side" {
  expect year_then_half().miss(month("2028-10"))
    == Miss { too_early: date("2028-06-30"), too_late: date("2028-12-31") }
  expect year_then_half().miss(month("2027-06"))
    == Miss { too_early: none, too_late: date("2027-06-30") }
  expect year_then_half().miss(month("2029-03"))
    == Miss { too_early: date("2028-12-31"), too_late: none }
}

test "a deadline is the day that an extension runs from, less the notice" {
  quarter = Term { ..year_then_half(), notice_days: 90 }
  expect quarter.deadline(0) == date("2027-04-01") and quarter.deadline(1) == date("2028-04-01")
  expect year_then_half().deadline(0) == date("2027-06-30")
  expect Term { ends_on: date("2028-03-31"), extensions: [1], notice_days: 31 }.deadline(0)
    == date("2028-02-29")
  expect Term { ends_on: date("2000-01-01"), extensions: [1], notice_days: 365 }.deadline(0)
    == date("1999-01-01")
}

test "the deadline itself is in time, and nothing lapses if there's no extension" {
  quarter = Term { ..year_then_half(), notice_days: 90 }
  expect not quarter.has_lapsed(date("2027-04-01")) and quarter.has_lapsed(date("2027-04-02"))
  expect not Term { ..quarter, extensions: [] }.has_lapsed(date(each("2027-04-02", "2199-12-31")))
}

test "taking an extension uses up the first" {
  expect year_then_half().extended() == Term { ends_on: date("2028-06-30"), extensions: [6] }
  expect Term { ends_on: date("2027-06-30") }.extended() is none
}

test "an extension that reaches a short month's end moves the later ends to month ends too" {
  january = Term { ends_on: date("2027-01-30"), extensions: [1, 1] }
  expect january.possible_ends() == ["2027-01-30", "2027-02-28", "2027-03-31"].map(it => date(it))
  expect january.extended()?.possible_ends() == january.possible_ends()[1..]
}

test "an extension can run to the end of 2199, and no further" {
  expect Term { ends_on: date("2198-12-31"), extensions: [12] }.extended()
    == Term { ends_on: date("2199-12-31") }
  expect Term { ends_on: date("2198-12-31"), extensions: [13] }.extended() is none
}

test "fits agree with stepping through the calendar" (months_on: u8, extensions: Extensions) {
  var day_after = date("2027-01-01").plus_months(months_on) else panic("that's in range")
  term = Term { ends_on: day_after.plus_days(-1) else panic("that's in range"), extensions }
  var first_days: List<Date> = [day_after]
  for months in extensions {
    day_after = day_after.plus_months(months) else panic("that's in range")
    first_days.push(day_after)
  }

  for start in month("2026-12")..=month_of(day_after) + 1 {
    expect term.extensions_needed(start) == first_days.find(calendar.first_day(start))
  }
}
