// What a plan comes to if it starts in a given month. The page works this out itself, so that
// trying a month is instant and changes nothing.
import time { Date }
import ../../share/calendar { Month }
import ../../share/spending { Best, Terms }
import ../../share/term { Miss }
import ../../src/contracts { Listed }
import ../../src/plans { Candidate, ShownPlan }

pub type Verdict =
  | committed(extensions: Size)
  | handed_over
  | can_join(extensions: Size)
  | overdue        // It's committed, but an extension that it needs has lapsed.
  | notice_missed  // It would fit, but by an extension that has lapsed.
  | misses(Miss)
  | elsewhere(plan_title: Text)
  | ended

pub fn verdict(plan: ShownPlan, candidate: Candidate, start: Month) -> Verdict {
  // A contract that has ended counts only toward the start that it was committed to and ran up to.
  spec runs_up_to_start = is_committed_to(plan, candidate, start)
    and calendar.is_eve_of(candidate.terms.term.ends_on, start)
  claim (result.extensions() is not none)
    == (candidate.standing is not :elsewhere(_)
      and (candidate.terms.can_join(start, plan.today) or runs_up_to_start))

  // The extensions that are shown end it just before the start, and no other number of them does.
  spec current = candidate.terms.term
  claim if result.extensions() is some(count) {
    count <= current.extensions.size and every taken in 0..=current.extensions.size {
      calendar.is_eve_of(current.end_after(taken), start) == (taken == count)
    }
  }

  // Only a commitment to this start is called committed or handed over, and each one that counts
  // is.
  claim (result is :committed(_) | :handed_over) == is_promised(plan, candidate, start)
  claim (result is :handed_over) == (runs_up_to_start and calendar.first_day(start) <= plan.today)
  claim (result is :overdue)
    == (is_committed_to(plan, candidate, start)
      and current.fits(start)
      and not is_promised(plan, candidate, start))

  // Nobody is told to take an extension of a contract that has already run out, or to give less
  // notice than the supplier needs.
  claim if result.extensions() is some(count) { count == 0 or plan.today <= current.ends_on }
  claim if result.extensions() is some(count) {
    count == 0 or time.days_between(plan.today, current.ends_on) >= current.notice_days
  }

  // The reason that's given for leaving a contract out is true.
  claim match result {
    :elsewhere(title) => candidate.standing is :elsewhere(other) and other.name == title
    :ended => current.ends_on < plan.today
    :overdue => current.needs_lapsed_extension(start, plan.today)
    :notice_missed =>
      current.needs_lapsed_extension(start, plan.today) and plan.today <= current.ends_on
    :misses(miss) => not current.fits(start) and miss == current.miss(start)
    :committed(_) | :handed_over | :can_join(_) => true
  }

  if candidate.standing is :elsewhere(other) { return :elsewhere(other.name) }

  needed = candidate.terms.term.extensions_needed(start)
  has_ended = candidate.terms.term.ends_on < plan.today
  needs_lapsed = candidate.terms.term.needs_lapsed_extension(start, plan.today)

  // A commitment is to the plan's own start, and says nothing about another month.
  if candidate.standing is :committed(_) and start == plan.status.start and needed is some(count) {
    if has_handed_over(plan, candidate) { return :handed_over }
    return if needs_lapsed { :overdue } else { :committed(count) }
  }

  if has_ended { return :ended }
  if needs_lapsed { return :notice_missed }
  if needed is some(count) { :can_join(count) } else { :misses(candidate.terms.term.miss(start)) }
}

fn has_handed_over(plan: ShownPlan, candidate: Candidate) -> Bool {
  candidate.standing is :committed(_)
    and candidate.terms.term.has_handed_over(plan.status.start, plan.today)
}

spec fn is_committed_to(plan: ShownPlan, candidate: Candidate, start: Month) -> Bool {
  candidate.standing is :committed(_) and start == plan.status.start
}

// It's committed to this start, and has run up to it or still can.
spec fn is_promised(plan: ShownPlan, candidate: Candidate, start: Month) -> Bool {
  is_committed_to(plan, candidate, start)
    and (candidate.terms.can_join(start, plan.today)
      or calendar.is_eve_of(candidate.terms.term.ends_on, start))
}

// Returns how many extensions the contract would take, or none if it can't join.
pub fn Verdict.extensions(self) -> Size? {
  // The verdict's claims call this, and the screen reads the cases themselves.
  claim every count: Size {
    (result == count)
      == (self == :committed(count)
        or self == :can_join(count)
        or (self is :handed_over and count == 0))
  }

  match self {
    :committed(count) | :can_join(count) => count
    :handed_over => 0
    else => none
  }
}

// The contracts that no other plan has.
pub fn available(plan: ShownPlan) -> List<Terms> {
  plan.candidates.filter(it => it.standing is not :elsewhere(_)).map(it => it.terms)
}

// The contracts that a new plan in this category could have.
pub fn free_in(listed: [Listed], category_id: Str) -> List<Terms> {
  free = listed.filter(it => it.details.category_id == category_id and it.committed_to is none)
  free.map(it => it.terms)
}

// The amount that the screen shows for a month.
spec fn shown_total(plan: ShownPlan, start: Month) -> Int {
  counted = plan.candidates.filter(it => verdict(plan, it, start).extensions() is not none)
  counted.sum(it => Int(it.terms.yearly_value))
}

// The search only finds months that are still ahead, so the planned month competes separately.
pub fn best(plan: ShownPlan) -> Best? {
  claim every start: Month { shown_total(plan, start) <= (result?.total else 0) }
  claim if result is some(found) {
    found.total == shown_total(plan, found.start) and found.total > 0
  }

  claim if result is some(found) {
    every earlier: Month {
      if earlier < found.start { shown_total(plan, earlier) < found.total }
    }
  }

  // A planner is never pointed to another month that it's too late to move to.
  claim if result is some(found) {
    found.start == plan.status.start or found.start > calendar.month_of(plan.today)
  }

  prove every start: Month { agrees_with_search(plan, start) }
  ahead = spending.best(available(plan), plan.today)
  planned = Best { start: plan.status.start, total: total(joiners(plan, plan.status.start)) }
  if planned.beats(ahead) { planned } else { ahead }
}

// The screen shows what the search counts, and for the planned start perhaps more.
spec fn agrees_with_search(plan: ShownPlan, start: Month) -> Bool {
  shown = shown_total(plan, start)
  searched = spending.joinable(available(plan), start, plan.today)
  shown >= searched and (shown == searched or start == plan.status.start)
}

pub fn joiners(plan: ShownPlan, start: Month) -> List<Candidate> {
  claim result.sum(it => Int(it.terms.yearly_value)) == shown_total(plan, start)

  // The server checks a move against this sum.
  claim if start != plan.status.start {
    shown_total(plan, start) == plan.candidates.sum(it => {
      counts = it.standing is not :elsewhere(_) and it.terms.can_join(start, plan.today)
      if counts { Int(it.terms.yearly_value) } else { 0 }
    })
  }

  plan.candidates.filter(it => verdict(plan, it, start).extensions() is not none)
}

pub fn committed(plan: ShownPlan) -> List<Candidate> {
  claim result == plan.candidates.filter(it => is_promised(plan, it, plan.status.start))

  // The Committed total is never more than the total that could join.
  claim result.sum(it => Int(it.terms.yearly_value)) <= shown_total(plan, plan.status.start)

  plan.candidates.filter(it => verdict(plan, it, plan.status.start) is :committed(_) | :handed_over)
}

// Returns the contract's next deadline, if it counts toward `start` but still needs extending.
pub fn deadline(plan: ShownPlan, candidate: Candidate, start: Month) -> Date? {
  spec current = candidate.terms.term
  claim (result is not none)
    == (verdict(plan, candidate, start).extensions() is not none and current.needs_extending(start))
  claim if result is some(day) {
    time.days_between(day, current.ends_on) == current.notice_days and plan.today <= day
  }

  count = try verdict(plan, candidate, start).extensions()
  if count == 0 { none } else { candidate.terms.term.deadline(0) }
}

// `total` is the yearly value of the contracts whose deadline is `day`.
pub data FirstDeadline { day: Date, total: Int }

pub fn first_deadline(plan: ShownPlan, start: Month) -> FirstDeadline? {
  claim every candidate in plan.candidates {
    if deadline(plan, candidate, start) is some(day) { result is some(first) and first.day <= day }
  }

  claim if result is some(first) {
    spec sharing = plan.candidates.filter(it => deadline(plan, it, start) == first.day)
    not sharing.is_empty() and first.total == sharing.sum(it => Int(it.terms.yearly_value))
  }

  day = try plan.candidates.filter_map(it => deadline(plan, it, start)).min()
  FirstDeadline {
    day,
    total: total(plan.candidates.filter(it => deadline(plan, it, start) == day)),
  }
}

// Left alone, a month that hasn't begun loses no spending until its first deadline has passed.
pub proof fn nothing_is_lost_early(plan: ShownPlan, start: Month, later: Date) {
  require plan.today <= later < calendar.first_day(start)
  require if first_deadline(plan, start) is some(first) { later <= first.day }
  claim shown_total(ShownPlan { ..plan, today: later }, start) == shown_total(plan, start)

  spec then = ShownPlan { ..plan, today: later }
  prove every candidate in plan.candidates {
    verdict(then, candidate, start).extensions() == verdict(plan, candidate, start).extensions()
  }
}

pub fn handed_over(plan: ShownPlan) -> List<Candidate> {
  plan.candidates.filter(it => has_handed_over(plan, it))
}

// The contracts that make up a plan's "Spent a year".
pub fn spent_on(plan: ShownPlan) -> List<Candidate> {
  // Each one that's still running counts. One that has ended counts only if it ran up to this plan.
  claim result == plan.candidates.filter(
    it => plan.today <= it.terms.term.ends_on
      or (it.standing is :committed(_)
        and calendar.is_eve_of(it.terms.term.ends_on, plan.status.start))
  )

  // No month brings together more than is spent.
  claim every start: Month {
    shown_total(plan, start) <= result.sum(it => Int(it.terms.yearly_value))
  }

  plan.candidates.filter(it => plan.today <= it.terms.term.ends_on or has_handed_over(plan, it))
}

// A category's "Spent a year".
pub fn spent_in(listed: [Listed], category_id: Str, today: Date) -> Int {
  claim result == listed.sum(it => {
    is_spending = it.details.category_id == category_id and today <= it.terms.term.ends_on
    if is_spending { Int(it.terms.yearly_value) } else { 0 }
  })

  filed = listed.filter(it => it.details.category_id == category_id)
  filed.filter(it => today <= it.terms.term.ends_on).sum(it => Int(it.terms.yearly_value))
}

pub fn total(candidates: [Candidate]) -> Int { candidates.sum(it => Int(it.terms.yearly_value)) }

// The months to offer as a start: the next five years, any later one that a contract fits, and
// `chosen`.
pub fn start_choices(contracts: [Terms], today: Date, chosen: Month) -> List<Month> {
  next = calendar.month_of(today) + 1
  var months = Set<Month>()
  for month in next..next + 60 { months.add(month) }
  for contract in contracts {
    for month in contract.term.starts() {
      if month >= next { months.add(month) }
    }
  }

  months.add(chosen)
  months.into_list().sorted()
}
