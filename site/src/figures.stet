// What a plan comes to if it starts in a given month. The page works this out itself, so that
// trying a month is instant and changes nothing.
import time { Date }
import ../../share/calendar { Month }
import ../../share/candidates { Candidate, available }
import ../../share/spending { Best }
import ../../src/plans { ShownPlan }
import ./verdicts { has_handed_over, is_promised, verdict }

// The amount that the screen shows for a month.
spec fn shown_total(plan: ShownPlan, start: Month) -> Int {
  counted = plan.candidates.filter(it => verdict(plan, it, start).extensions() is not none)
  counted.sum(it => Int(it.terms.yearly_value))
}

// The search only finds months that are still ahead, so the planned month competes separately.
pub fn best(plan: ShownPlan) -> Best? {
  claim every start: Month { shown_total(plan, start) <= (result?.total else 0) }
  claim if result is some(found) {
    found.total == shown_total(plan, found.start) and found.total > 0
  }

  claim if result is some(found) {
    every earlier: Month {
      if earlier < found.start { shown_total(plan, earlier) < found.total }
    }
  }

  // A planner is never pointed to another month that it's too late to move to.
  claim if result is some(found) {
    found.start == plan.status.start or found.start > calendar.month_of(plan.today)
  }

  prove every start: Month { agrees_with_search(plan, start) }
  ahead = spending.best(available(plan.candidates), plan.today)
  planned = Best { start: plan.status.start, total: total(joiners(plan, plan.status.start)) }
  if planned.beats(ahead) { planned } else { ahead }
}

// The screen shows what the search counts, and for the planned start perhaps more.
spec fn agrees_with_search(plan: ShownPlan, start: Month) -> Bool {
  shown = shown_total(plan, start)
  searched = spending.joinable(available(plan.candidates), start, plan.today)
  shown >= searched and (shown == searched or start == plan.status.start)
}

pub fn joiners(plan: ShownPlan, start: Month) -> List<Candidate> {
  claim result.sum(it => Int(it.terms.yearly_value)) == shown_total(plan, start)

  // The server checks a move against this sum.
  claim if start != plan.status.start {
    shown_total(plan, start) == plan.candidates.sum(it => {
      counts = it.standing is not :elsewhere(_) and it.terms.can_join(start, plan.today)
      if counts { Int(it.terms.yearly_value) } else { 0 }
    })
  }

  plan.candidates.filter(it => verdict(plan, it, start).extensions() is not none)
}

pub fn committed(plan: ShownPlan) -> List<Candidate> {
  claim result == plan.candidates.filter(it => is_promised(plan, it, plan.status.start))

  // The Committed total is never more than the total that could join.
  claim result.sum(it => Int(it.terms.yearly_value)) <= shown_total(plan, plan.status.start)

  plan.candidates.filter(it => verdict(plan, it, plan.status.start) is :committed(_) | :handed_over)
}

// Returns the contract's next deadline, if it counts toward `start` but still needs extending.
pub fn deadline(plan: ShownPlan, candidate: Candidate, start: Month) -> Date? {
  spec current = candidate.terms.term
  claim (result is not none)
    == (verdict(plan, candidate, start).extensions() is not none and current.needs_extending(start))
  claim if result is some(day) {
    time.days_between(day, current.ends_on) == current.notice_days and plan.today <= day
  }

  count = try verdict(plan, candidate, start).extensions()
  if count == 0 { none } else { candidate.terms.term.deadline(0) }
}

// `total` is the yearly value of the contracts whose deadline is `day`.
pub data FirstDeadline { day: Date, total: Int }

pub fn first_deadline(plan: ShownPlan, start: Month) -> FirstDeadline? {
  claim every candidate in plan.candidates {
    if deadline(plan, candidate, start) is some(day) { result is some(first) and first.day <= day }
  }

  claim if result is some(first) {
    spec sharing = plan.candidates.filter(it => deadline(plan, it, start) == first.day)
    not sharing.is_empty() and first.total == sharing.sum(it => Int(it.terms.yearly_value))
  }

  day = try plan.candidates.filter_map(it => deadline(plan, it, start)).min()
  FirstDeadline {
    day,
    total: total(plan.candidates.filter(it => deadline(plan, it, start) == day)),
  }
}

// Left alone, a month that hasn't begun loses no spending until its first deadline has passed.
pub proof fn nothing_is_lost_early(plan: ShownPlan, start: Month, later: Date) {
  require plan.today <= later < calendar.first_day(start)
  require if first_deadline(plan, start) is some(first) { later <= first.day }
  claim shown_total(ShownPlan { ..plan, today: later }, start) == shown_total(plan, start)

  spec then = ShownPlan { ..plan, today: later }
  prove every candidate in plan.candidates {
    verdict(then, candidate, start).extensions() == verdict(plan, candidate, start).extensions()
  }
}

pub fn handed_over(plan: ShownPlan) -> List<Candidate> {
  plan.candidates.filter(it => has_handed_over(plan, it))
}

// The contracts that make up a plan's "Spent a year".
pub fn spent_on(plan: ShownPlan) -> List<Candidate> {
  // Each one that's still running counts. One that has ended counts only if it ran up to this plan.
  claim result == plan.candidates.filter(
    it => plan.today <= it.terms.term.ends_on
      or (it.standing is :committed(_)
        and calendar.is_eve_of(it.terms.term.ends_on, plan.status.start))
  )

  // No month brings together more than is spent.
  claim every start: Month {
    shown_total(plan, start) <= result.sum(it => Int(it.terms.yearly_value))
  }

  plan.candidates.filter(it => plan.today <= it.terms.term.ends_on or has_handed_over(plan, it))
}

pub fn total(candidates: [Candidate]) -> Int { candidates.sum(it => Int(it.terms.yearly_value)) }
