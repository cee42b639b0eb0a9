// A buyer's promise that one of their contracts will end just before a joint one starts.
import calls { Seen }
import time
import server/backend { Tx }
import ../share/calendar { Month }
import ../share/spending { Terms }
import ../share/term { EndDate }
import ./access
import ./contracts
import ./state { Commitment, Contract, Plan, State }

// What the buyer was looking at. It's only compared with what's saved. `committed_at` tells one
// commitment to this plan from the next.
pub data Offer { plan_id: Text, start: Month, terms: Terms, committed_at: Moment? }

export mutation commit(edit db: State, edit tx: Tx, seen: Seen<Offer>) {
  claim never uses withdraw

  (plan_id, id) = (seen.value.plan_id, seen.value.terms.id)
  contract = access.own_contract(db, tx, id)
  plan = access.plan_to_join(db, tx, plan_id)
  check_as_seen(db, seen, plan, contract)
  if contracts.committed_to(db, id) is some(current) {
    if current.id == plan_id { return }
    fail calls.invalid("That contract is already committed to “{current.name}”.")
  }

  check_can_commit(plan, contract, time.date(tx.now))
  db.add_commitment(plan_id, id, Commitment { buyer_id: tx.user_id, at: tx.now })
}

export mutation withdraw(edit db: State, edit tx: Tx, seen: Seen<Offer>) {
  // Only the commitment that was asked for goes.
  claim db.commitments.differs_only_at(
    old db.commitments,
    (seen.value.plan_id, seen.value.terms.id),
  )

  (plan_id, id) = (seen.value.plan_id, seen.value.terms.id)
  contract = access.own_contract(db, tx, id)
  plan = access.plan_to_join(db, tx, plan_id)

  // This comes first, since taking another look wouldn't help.
  if db.has_handed_over(plan_id, id, time.date(tx.now)) {
    fail calls.invalid("That contract has handed over to “{plan.title}”, so it can't be withdrawn.")
  }

  check_as_seen(db, seen, plan, contract)
  db.drop_commitment(plan_id, id)
}

fn check_as_seen(db: State, seen: Seen<Offer>, plan: Plan, contract: Contract) {
  (plan_id, id) = (seen.value.plan_id, seen.value.terms.id)
  seen.check_unchanged(
    Offer {
      plan_id,
      start: plan.start,
      terms: contracts.terms_of(id, contract),
      committed_at: db.commitments.get((plan_id, id))?.at,
    },
    message: "The start, the contract or its commitment has changed since you saw it. Take another look.",
  )
}

// The rules would all hold if every commitment were refused, so this claims exactly when one
// passes.
fn check_can_commit(plan: Plan, contract: Contract, today: time.Date) {
  claim succeeds
    == (contract.category_id == plan.category_id
      and today <= contract.term.ends_on
      and contract.term.fits(plan.start)
      and not contract.term.needs_lapsed_extension(plan.start, today))

  // No buyer is left with a promise whose extensions can't be marked as taken.
  claim if succeeds and contract.term.extensions_needed(plan.start) is some(count) {
    EndDate.of(contract.term.end_after(count)) is not none
  }

  if calendar.has_begun(plan.start, today) {
    fail calls.invalid("That plan's start has already passed.")
  }

  if contract.category_id != plan.category_id {
    fail calls.invalid("That contract is in a different category from the plan.")
  }

  if contract.term.ends_on < today {
    fail calls.invalid("That contract has ended. If it was extended, mark that first.")
  }

  if not contract.term.fits(plan.start) {
    fail calls.invalid("That contract can't end on the day before the joint one starts.")
  }

  if contract.term.needs_lapsed_extension(plan.start, today) {
    fail calls.invalid(
      "That contract needs an extension whose notice was missed. If the supplier still agrees, mark it as extended first."
    )
  }
}
