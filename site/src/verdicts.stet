// How the page says whether a contract can join, and why not.
import locale
import time { Date }
import ../../share/calendar { Month }
import ../../share/term { Miss, Term }
import ./figures { Verdict }
import ./words

pub table label(verdict: Verdict) -> Str {
  :committed(_)  => "Committed"
  :handed_over   => "Handed over"
  :can_join(_)   => "Can join"
  :overdue       => "Extension overdue"
  :notice_missed => "Notice missed"
  :misses(_)     => "Doesn't fit"
  :elsewhere(_)  => "In another plan"
  :ended         => "Ended"
}

pub table tone(verdict: Verdict) -> Literal {
  :committed(_) or :handed_over => "success"
  :can_join(_)                  => "primary"
  :overdue                      => "danger"
  :notice_missed                => "warning"
  else                          => "out"
}

pub view VerdictBadge(verdict: Verdict) {
  <span class="badge {tone(verdict)}">{label(verdict)}</span>
}

pub fn reason(verdict: Verdict, current: Term, start: Month, today: Date) -> Text {
  match verdict {
    :committed(0) | :handed_over | :can_join(0) => "No extension needed"
    :committed(count) | :can_join(count) =>
      "Extend by {words.extensions(current.extensions[..count])}"
    :overdue | :notice_missed if today <= current.ends_on =>
      words.notice_was_due(current.deadline(0))
    :overdue | :notice_missed | :ended => "Ran out on {locale.date(current.ends_on)}"
    :misses(miss) => shortfall(miss, start)
    :elsewhere(plan_title) => plan_title
  }
}

// As in "3-month gap or 9-month overlap".
fn shortfall(miss: Miss, start: Month) -> Text {
  var parts = List<Text>()
  if miss.too_early is some(end) { parts.push("{distance(end, start)} gap") }
  if miss.too_late is some(end) { parts.push("{distance(end, start)} overlap") }
  parts.join(" or ")
}

fn distance(end: Date, start: Month) -> Text {
  if calendar.is_month_end(end) { return "{(calendar.month_of(end) + 1 - start).abs()}-month" }
  "{(time.days_between(calendar.first_day(start), end) + 1).abs()}-day"
}
