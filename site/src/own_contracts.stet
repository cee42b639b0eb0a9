// A buyer's own contracts on a plan's screen. These always go by the planned start, whichever month
// is being tried below them.
import calls
import icons { Icon }
import ../../share/candidates { Candidate }
import ../../src/commitments { Offer }
import ../../src/plans { ShownPlan }
import ./figures
import ./verdicts { VerdictBadge }
import ./words

pub view OwnContracts(plan: ShownPlan) {
  live own = plan.candidates.filter(it => it.is_own)

  <section class="card stack own-contracts">
    <h2>"Your contracts, for a start in {words.month(plan.status.start)}"</h2>
    if @own.is_empty() {
      <p class="muted">
        "Your department has no contract for {plan.category}. "
        <a href="/contracts/new">"Add one"</a>
      </p>
    } else {
      <ul class="list">
        for candidate in @own key candidate.terms.id {
          <OwnContract plan={plan} candidate={candidate}/>
        }
      </ul>
    }
  </section>
}

view OwnContract(plan: ShownPlan, candidate: Candidate) {
  live start = plan.status.start
  live verdict = verdicts.verdict(plan, candidate, @start)
  live committed_at: Moment? = if candidate.standing is :committed(signature) {
    signature.at
  } else {
    none
  }

  live decision = calls.deciding_on(Offer {
    plan_id: plan.status.id,
    start: @start,
    terms: candidate.terms,
    committed_at: @committed_at,
  })

  <li>
    <div>
      <a href="/contracts/{candidate.terms.id}">{candidate.title}</a>
      <small>
        "{words.money(candidate.terms.yearly_value)} a year · {verdicts.reason(@verdict, candidate.terms.term, @start, plan.today)}"
        if candidate.standing is :committed(signature) { " · Committed by {signature.buyer}" }
      </small>
      if figures.deadline(plan, candidate, @start) is some(day) {
        <small class="deadline">{words.deadline(day)}</small>
      }
    </div>
    <VerdictBadge verdict={@verdict}/>
    if candidate.standing is :committed(_) and @verdict is not :handed_over {
      <button
        aria-label="Withdraw {candidate.title}"
        on.click={await Server.commitments.withdraw(@decision.seen)}
      >
        "Withdraw"
      </button>
    } else if @verdict is :can_join(_) {
      <button
        class="primary"
        aria-label="Commit {candidate.title}"
        on.click={await Server.commitments.commit(@decision.seen)}
      >
        <Icon name={icons.check}/>"Commit"
      </button>
    }
  </li>
}
