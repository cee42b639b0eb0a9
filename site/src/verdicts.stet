// Whether a contract can join a plan in a given month, why not, and how the page says so.
import locale
import time { Date }
import ../../share/calendar { Month }
import ../../share/candidates { Candidate }
import ../../share/term { Miss, Term }
import ../../src/plans { ShownPlan }
import ./words

pub type Verdict =
  | committed(extensions: Size)
  | handed_over
  | can_join(extensions: Size)
  | overdue        // It's committed, but an extension that it needs has lapsed.
  | notice_missed  // It would fit, but by an extension that has lapsed.
  | misses(Miss)
  | elsewhere(plan_title: Text)
  | ended

pub fn verdict(plan: ShownPlan, candidate: Candidate, start: Month) -> Verdict {
  // A contract that has ended counts only toward the start that it was committed to and ran up to.
  spec runs_up_to_start = is_committed_to(plan, candidate, start)
    and calendar.is_eve_of(candidate.terms.term.ends_on, start)
  claim (result.extensions() is not none)
    == (candidate.standing is not :elsewhere(_)
      and (candidate.terms.can_join(start, plan.today) or runs_up_to_start))

  // The extensions that are shown end it just before the start, and no other number of them does.
  spec current = candidate.terms.term
  claim if result.extensions() is some(count) {
    count <= current.extensions.size and every taken in 0..=current.extensions.size {
      calendar.is_eve_of(current.end_after(taken), start) == (taken == count)
    }
  }

  // Only a commitment to this start is called committed or handed over, and each one that counts
  // is.
  claim (result is :committed(_) | :handed_over) == is_promised(plan, candidate, start)
  claim (result is :handed_over) == (runs_up_to_start and calendar.first_day(start) <= plan.today)
  claim (result is :overdue)
    == (is_committed_to(plan, candidate, start)
      and current.fits(start)
      and not is_promised(plan, candidate, start))

  // Nobody is told to give less notice than the supplier needs, and so nor to extend a contract
  // that has already run out.
  claim if result.extensions() is some(count) {
    count == 0 or time.days_between(plan.today, current.ends_on) >= current.notice_days
  }

  // The reason that's given for leaving a contract out is true.
  claim match result {
    :elsewhere(title) => candidate.standing is :elsewhere(other) and other.name == title
    :ended => current.ends_on < plan.today
    :overdue => current.needs_lapsed_extension(start, plan.today)
    :notice_missed =>
      current.needs_lapsed_extension(start, plan.today) and plan.today <= current.ends_on
    :misses(miss) => not current.fits(start) and miss == current.miss(start)
    :committed(_) | :handed_over | :can_join(_) => true
  }

  if candidate.standing is :elsewhere(other) { return :elsewhere(other.name) }

  needed = candidate.terms.term.extensions_needed(start)
  has_ended = candidate.terms.term.ends_on < plan.today
  needs_lapsed = candidate.terms.term.needs_lapsed_extension(start, plan.today)

  // A commitment is to the plan's own start, and says nothing about another month.
  if candidate.standing is :committed(_) and start == plan.status.start and needed is some(count) {
    if has_handed_over(plan, candidate) { return :handed_over }
    return if needs_lapsed { :overdue } else { :committed(count) }
  }

  if has_ended { return :ended }
  if needs_lapsed { return :notice_missed }
  if needed is some(count) { :can_join(count) } else { :misses(candidate.terms.term.miss(start)) }
}

pub fn has_handed_over(plan: ShownPlan, candidate: Candidate) -> Bool {
  candidate.standing is :committed(_)
    and candidate.terms.term.has_handed_over(plan.status.start, plan.today)
}

spec fn is_committed_to(plan: ShownPlan, candidate: Candidate, start: Month) -> Bool {
  candidate.standing is :committed(_) and start == plan.status.start
}

// It's committed to this start, and has run up to it or still can.
pub spec fn is_promised(plan: ShownPlan, candidate: Candidate, start: Month) -> Bool {
  is_committed_to(plan, candidate, start)
    and (candidate.terms.can_join(start, plan.today)
      or calendar.is_eve_of(candidate.terms.term.ends_on, start))
}

// Returns how many extensions the contract would take, or none if it can't join.
pub fn Verdict.extensions(self) -> Size? {
  // The verdict's claims call this, and the screen reads the cases themselves.
  claim every count: Size {
    (result == count)
      == (self == :committed(count)
        or self == :can_join(count)
        or (self is :handed_over and count == 0))
  }

  match self {
    :committed(count) | :can_join(count) => count
    :handed_over => 0
    else => none
  }
}

// ## Wording

pub table label(verdict: Verdict) -> Str {
  :committed(_)  => "Committed"
  :handed_over   => "Handed over"
  :can_join(_)   => "Can join"
  :overdue       => "Extension overdue"
  :notice_missed => "Notice missed"
  :misses(_)     => "Doesn't fit"
  :elsewhere(_)  => "In another plan"
  :ended         => "Ended"
}

pub table tone(verdict: Verdict) -> Literal {
  :committed(_) or :handed_over => "success"
  :can_join(_)                  => "primary"
  :overdue                      => "danger"
  :notice_missed                => "warning"
  else                          => "out"
}

pub view VerdictBadge(verdict: Verdict) {
  <span class="badge {tone(verdict)}">{label(verdict)}</span>
}

pub fn reason(verdict: Verdict, current: Term, start: Month, today: Date) -> Text {
  match verdict {
    :committed(0) | :handed_over | :can_join(0) => "No extension needed"
    :committed(count) | :can_join(count) =>
      "Extend by {words.extensions(current.extensions[..count])}"
    :overdue | :notice_missed if today <= current.ends_on =>
      words.notice_was_due(current.deadline(0))
    :overdue | :notice_missed | :ended => "Ran out on {locale.date(current.ends_on)}"
    :misses(miss) => shortfall(miss, start)
    :elsewhere(plan_title) => plan_title
  }
}

// As in "3-month gap or 9-month overlap".
fn shortfall(miss: Miss, start: Month) -> Text {
  var parts = List<Text>()
  if miss.too_early is some(end) { parts.push("{distance(end, start)} gap") }
  if miss.too_late is some(end) { parts.push("{distance(end, start)} overlap") }
  parts.join(" or ")
}

fn distance(end: Date, start: Month) -> Text {
  if calendar.is_month_end(end) { return "{(calendar.month_of(end) + 1 - start).abs()}-month" }
  "{(time.days_between(calendar.first_day(start), end) + 1).abs()}-day"
}
