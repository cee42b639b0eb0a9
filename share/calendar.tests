pub fn date(text: Str) -> Date { Date.parse(text) else panic("that isn't a date") }

pub fn month(text: Str) -> Month { month_of(date("{text}-01")) }

test "a period that begins on the 1st ends at the end of a month" {
  expect months_after(date("2027-02-28"), 1) == date("2027-03-31")
  expect months_after(date("2027-02-28"), 12) == date("2028-02-29")
  expect months_after(date("2027-12-31"), 6) == date("2028-06-30")
}

test "any other period ends on the same day of the month, if there is one" {
  expect months_after(date("2027-03-14"), 12) == date("2028-03-14")
  expect months_after(date("2028-02-28"), 1) == date("2028-03-28")
  expect months_after(date("2027-01-30"), 1) == date("2027-02-28")
}

test "a month's eve is the day before its first, and no other" {
  for start in month("2000-01")..=month("2200-01") {
    for days in -32..=32 {
      day = first_day(start).plus_days(days) else panic("that's in range")
      expect is_eve_of(day, start) == (days == -1)
    }
  }
}
