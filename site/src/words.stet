// How the page writes amounts, months and extensions.
import locale
import time
import ../../share/calendar { Month }
import ../../share/term { ExtensionMonths }

const currency = "USD"

pub fn money(amount: Int) -> Text { locale.money(amount, currency, decimals: 0) }

pub fn month(number: Month) -> Text { locale.date(calendar.first_day(number), :month_and_year) }

// As in "12 + 6 months".
pub fn extensions(lengths: [ExtensionMonths]) -> Text {
  match lengths {
    [] => "None"
    [1] => "1 month"
    else => "{lengths.map(it => "{it}").join(" + ")} months"
  }
}

pub fn contracts(count: Int) -> Text { count.with_noun("contract", "contracts") }

pub fn days(count: Int) -> Text { count.with_noun("day", "days") }

pub fn days_left(count: Int) -> Text {
  if count == 0 {
    "Due today"
  } else if count > 0 {
    "{days(count)} left"
  } else {
    "{days(-count)} late"
  }
}

pub fn deadline(day: time.Date) -> Text { "Deadline: {locale.date(day)}" }

pub fn notice_was_due(day: time.Date) -> Text { "Notice was due {locale.date(day)}" }

pub fn time_until(start: Month, today: time.Date) -> Text {
  months = start - calendar.month_of(today)
  if months <= 0 {
    "already passed"
  } else if months == 1 {
    "next month"
  } else {
    "in {months} months"
  }
}
