// Months as numbers, so that they can be added and compared.
import time { Date }

// January of the year 0 is month 0.
pub type Month = Int where 0 <= it < 10_000 * 12

// This covers every month that a contract could fit.
pub type StartMonth = Month where 2000 * 12 <= it <= 2200 * 12, "Choose a month from 2000 to 2200."

pub fn month_of(day: Date) -> Month { day.year * 12 + day.month - 1 }

pub fn first_day(month: Month) -> Date {
  claim month_of(result) == month and result.day == 1

  Date { year: month / 12, month: month % 12 + 1, day: 1 }
}

pub fn has_begun(month: Month, today: Date) -> Bool {
  claim result == (first_day(month) <= today)

  month <= month_of(today)
}

pub fn is_month_end(day: Date) -> Bool { day.day == time.days_in_month(day.year, day.month) }

// Returns the last day of a period of whole months that begins the day after `end`.
pub fn months_after(end: Date, months: Size) -> Date {
  claim month_of(result) == month_of(end) + months
  claim if is_month_end(end) { is_month_end(result) }

  // An end in the middle of a month keeps its day, unless the new month is too short to have it.
  claim if not is_month_end(end) {
    result.day == min(end.day, time.days_in_month(result.year, result.month))
  }

  Date { year, month, .. } = first_day(month_of(end) + months)
  last = time.days_in_month(year, month)
  Date { year, month, day: if is_month_end(end) { last } else { min(end.day, last) } }
}

pub fn days_before(day: Date, days: Size) -> Date {
  claim time.days_between(result, day) == days
  claim result <= day

  day.plus_days(-days) else panic("that's before the year 0")
}

// Whether `end` is the day before `start` begins.
pub fn is_eve_of(end: Date, start: Month) -> Bool {
  // Every claim about fitting calls this, so only this one would notice a mistake in it. It says
  // that there's no overlap, and no gap in which any day could fall.
  claim result
    == (end < first_day(start) and every day: Date { not (end < day < first_day(start)) })

  // If there's a gap, one of these days is in it.
  prove if not is_month_end(end) { end < Date { ..end, day: end.day + 1 } }
  prove if month_of(end) + 1 < start { end < first_day(start - 1) < first_day(start) }
  is_month_end(end) and month_of(end) + 1 == start
}
