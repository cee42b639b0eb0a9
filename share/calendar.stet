// Months as numbers, so that they can be added and compared.
import time { Date }

// January of the year 0 is month 0.
pub type Month = Int where 0 <= it < 10_000 * 12

// This covers every month that a contract could fit.
pub type StartMonth = Month where 2000 * 12 <= it <= 2200 * 12, "Choose a month from 2000 to 2200."

pub fn month_of(day: Date) -> Month { day.year * 12 + day.month - 1 }

pub fn first_day(month: Month) -> Date { Date { year: month / 12, month: month % 12 + 1, day: 1 } }

pub fn has_begun(month: Month, today: Date) -> Bool { month <= month_of(today) }

pub fn is_month_end(day: Date) -> Bool { day.day == time.days_in_month(day.year, day.month) }

// Returns the last day of a period of whole months that begins the day after `end`.
pub fn months_after(end: Date, months: Size) -> Date {
  claim month_of(result) == month_of(end) + months
  claim if is_month_end(end) { is_month_end(result) }
  claim result.day == end.day or is_month_end(result)

  Date { year, month, .. } = first_day(month_of(end) + months)
  last = time.days_in_month(year, month)
  Date { year, month, day: if is_month_end(end) { last } else { min(end.day, last) } }
}

// Whether `end` is the day before `start` begins.
pub fn is_eve_of(end: Date, start: Month) -> Bool {
  is_month_end(end) and month_of(end) + 1 == start
}
