// When a contract can end, and so which joint starts it fits.
import time { Date }
import ./calendar { Month, is_eve_of, month_of }

pub const max_extensions = 10

// A buyer enters a date up to 2099, and its extensions can then take it a century further.
pub const last_year_entered = 2099

pub type EndDate = Date where 2000 <= it.year <= 2199, "Choose a date from 2000 to 2099."
pub type ExtensionMonths = Int where 1 <= it <= 120, "An extension is 1 to 120 whole months."

pub type Extensions = List<ExtensionMonths>
  where it.size <= max_extensions, "Enter up to 10 extensions."

pub type NoticeDays = Int where 0 <= it <= 365, "Notice is 0 to 365 whole days."

// `ends_on` is the last day that's covered so far, and `extensions` are those still to be had. The
// supplier needs the same notice of each.
pub data Term { ends_on: EndDate, extensions: Extensions = [], notice_days: NoticeDays = 0 }

// Whether the two differ in nothing but their notice.
pub fn Term.has_dates_of(self, other: Term) -> Bool {
  // The rules and the mutations both call this, so only this claim would notice a mistake in it.
  claim result == (Term { ..self, notice_days: other.notice_days } == other)

  @ends_on == other.ends_on and @extensions == other.extensions
}

// Returns the last day that's covered once the first `count` extensions are taken. A count is the
// only way to choose extensions, so none can be skipped or taken in part.
// allow(deep-input): A contract has at most 10 extensions.
pub fn Term.end_after(self, count: Size) -> Date {
  require count <= @extensions.size
  claim terminates
  claim month_of(result) == month_of(@ends_on) + @extensions[..count].sum(it => Int(it))

  // An end keeps its day until it falls on a month's last day, and is always one after that. So no
  // contract that falls a day or two short is said to fit.
  claim if @meets_month_end(count) {
    calendar.is_month_end(result)
  } else {
    result.day == @ends_on.day and not calendar.is_month_end(result)
  }

  if count == 0 { return @ends_on }
  calendar.months_after(@end_after(count - 1), @extensions[count - 1])
}

// Whether one of the ends up to this one is in a month that has no day after `ends_on`'s.
spec fn Term.meets_month_end(self, count: Size) -> Bool {
  any taken in 0..=count {
    month = month_of(@ends_on) + @extensions[..taken].sum(it => Int(it))
    time.days_in_month(month / 12, month % 12 + 1) <= @ends_on.day
  }
}

// Returns how many extensions make the contract end just before `start`, or none if no number does.
pub fn Term.extensions_needed(self, start: Month) -> Size? {
  claim if result is some(count) {
    count <= @extensions.size and is_eve_of(@end_after(count), start)
  }

  claim if result is none {
    every count in 0..=@extensions.size { not is_eve_of(@end_after(count), start) }
  }

  // No department is told to join while it's still bound by the old contract.
  claim if result is not none { @ends_on < calendar.first_day(start) }

  for count in 0..=@extensions.size {
    if is_eve_of(@end_after(count), start) { return count }
  }

  none
}

pub fn Term.fits(self, start: Month) -> Bool { @extensions_needed(start) is not none }

// Whether the contract fits `start`, but only by taking an extension.
pub fn Term.needs_extending(self, start: Month) -> Bool {
  claim result == any count in 1..=@extensions.size { is_eve_of(@end_after(count), start) }

  @extensions_needed(start) is some(count) and count > 0
}

// Returns the last day on which notice can be given of `extensions[index]`.
pub fn Term.deadline(self, index: Size) -> Date {
  require index < @extensions.size
  claim time.days_between(result, @end_after(index)) == @notice_days

  calendar.days_before(@end_after(index), @notice_days)
}

// Whether the next extension's deadline has passed. The later ones can't be had without it, so they
// lapse with it.
pub fn Term.has_lapsed(self, today: Date) -> Bool {
  // Every rule about lapsing calls this, so only these claims would notice a mistake in it.
  claim result == (not @extensions.is_empty() and time.days_between(today, @ends_on) < @notice_days)

  // With no notice, nothing lapses while the contract is running.
  claim if result and @notice_days == 0 { @ends_on < today }

  not @extensions.is_empty() and @deadline(0) < today
}

pub fn Term.needs_lapsed_extension(self, start: Month, today: Date) -> Bool {
  // The rules and the mutations both call this too.
  claim result
    == (@fits(start)
      and not is_eve_of(@ends_on, start)
      and time.days_between(today, @ends_on) < @notice_days)

  @has_lapsed(today) and @needs_extending(start)
}

// Whether a contract that's committed to `start` has handed over to the joint one.
pub fn Term.has_handed_over(self, start: Month, today: Date) -> Bool {
  // Every rule about handovers calls this, so only this claim would notice a mistake in it.
  claim result == (calendar.first_day(start) <= today and is_eve_of(@ends_on, start))

  // No buyer loses the right to withdraw while the contract is still running.
  claim if result { @ends_on < today }

  calendar.has_begun(start, today) and is_eve_of(@ends_on, start)
}

// Returns the months that the contract fits, in order.
pub fn Term.starts(self) -> List<Month> {
  claim every start: Month { result.has(start) == @fits(start) }

  var found = List<Month>()
  for count in 0..=@extensions.size {
    invariant every fewer in 0..count {
      every start: Month {
        if is_eve_of(@end_after(fewer), start) { found.has(start) }
      }
    }

    end = @end_after(count)
    if calendar.is_month_end(end) { found.push(month_of(end) + 1) }
  }

  found
}

// Returns the term once its next extension has been taken, or none if there's none to take, or it
// would run past 2199.
pub fn Term.extended(self) -> Term? {
  claim (result is none) == (@extensions.is_empty() or @end_after(1).year > 2199)

  // It takes the first extension, whole, and no other.
  claim if result is some(next) {
    month_of(next.ends_on) == month_of(@ends_on) + @extensions[0]
      and next.extensions == @extensions[1..]
      and next.notice_days == @notice_days
  }

  // Every later end stays as it was, to the day.
  claim if result is some(next) {
    every count in 0..@extensions.size { next.end_after(count) == @end_after(count + 1) }
  }

  // So the department loses no start but the one that it has just run past, and gains none.
  claim if result is some(next) {
    every start: Month {
      next.fits(start) == (@fits(start) and not is_eve_of(@ends_on, start))
    }
  }

  if @extensions.is_empty() { return none }
  Term { ..self, ends_on: try EndDate.of(@end_after(1)), extensions: @extensions[1..] }
}

// The closest that a contract can end on each side of a start that it doesn't fit.
pub data Miss { too_early: Date?, too_late: Date? }

pub fn Term.miss(self, start: Month) -> Miss {
  // Each side is one of the contract's possible ends, and no other is closer to the start.
  claim if result.too_early is some(end) { @can_end_on(end) and end < calendar.first_day(start) }
  claim if result.too_late is some(end) { @can_end_on(end) and end >= calendar.first_day(start) }
  claim every count in 0..=@extensions.size {
    end = @end_after(count)
    if end < calendar.first_day(start) {
      result.too_early is some(closest) and end <= closest
    } else {
      result.too_late is some(closest) and closest <= end
    }
  }

  ends = @possible_ends()
  prove every later in 0..=@extensions.size {
    every earlier in 0..later { month_of(@end_after(earlier)) < month_of(@end_after(later)) }
  }

  Miss {
    too_early: ends.last_where(end => month_of(end) < start),
    too_late: ends.first_where(end => month_of(end) >= start),
  }
}

spec fn Term.can_end_on(self, day: Date) -> Bool {
  any count in 0..=@extensions.size { @end_after(count) == day }
}

pub fn Term.possible_ends(self) -> List<Date> {
  List.filled_by(@extensions.size + 1, count => @end_after(count))
}

pub fn Term.latest_end(self) -> Date { @end_after(@extensions.size) }
