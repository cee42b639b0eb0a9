// Proves what the queries keep from whom. Nothing calls this code. It calls the exports themselves,
// so give `Query` a case for each new one that reads the agency's data.
import calls { CallError }
import error
import server/backend { Now, User }
import server/private_rows { Private }
import ./account { Me }
import ./categories
import ./contracts { Listed }
import ./departments
import ./due { Due }
import ./naming { Named }
import ./plans { ShownPlan }
import ./roles { Role }
import ./state { Mark, Note, State }

pub type Query =
  | me
  | all_departments
  | all_categories
  | all_contracts
  | contract(id: Text)
  | all_plans
  | plan(id: Text)
  | due
  | due_count

type Reply =
  | me(Me)
  | names(List<Named>)
  | contracts(List<Listed>)
  | contract(Listed)
  | plans(List<ShownPlan>)
  | plan(ShownPlan)
  | due(Due)
  | count(Int)
  | refused(CallError)
  | failed(error.Error)

fn reply_to(user: User, now: Now, db: State, query: Query) -> Reply {
  match query {
    :me => Reply.me(account.me(user, now, db))
    :all_departments => :names(departments.list(user, db))
    :all_categories => :names(categories.list(user, db))
    :all_contracts => :contracts(contracts.list(user, db))
    :contract(id) => :contract(contracts.one(user, db, id))
    :all_plans => :plans(plans.list(user, now, db))
    :plan(id) => :plan(plans.one(user, now, db, id))
    :due => :due(due.list(user, now, db))
    :due_count => :count(due.count_pressing(user, now, db))
  } catch failure {
    match failure {
      CallError(refusal) => :refused(refusal)
      error.Error(fault) => :failed(fault)
    }
  }
}

// Changing a department's note makes no difference to any reply or refusal, unless the user is one
// of its own buyers.
pub fn note_changes_no_reply(
  user: User,
  now: Now,
  edit db: State,
  query: Query,
  contract_id: Text,
  other_note: Note,
) -> ProofOnly<Bool> fails nothing {
  claim result

  owner = db.notes.get(contract_id)?.owner else return proof_only(true)

  // This doesn't ask access.stet, or a mistake there would change the rule along with the code.
  if user.role == Role.buyer.rank() and db.buyers.get(user.id) == owner { return proof_only(true) }

  before = reply_to(user, now, db, query)
  db.notes.put(contract_id, Private(owner, other_note))
  after = reply_to(user, now, db, query)
  proof_only(identical(before, after))
}

// Nor does giving a contract a mark, or another one. Its dates are for everyone to see.
pub fn mark_changes_no_reply(
  user: User,
  now: Now,
  edit db: State,
  query: Query,
  contract_id: Text,
  other_mark: Mark,
) -> ProofOnly<Bool> fails nothing {
  claim result

  owner = db.contracts.get(contract_id)?.department_id else return proof_only(true)
  if user.role == Role.buyer.rank() and db.buyers.get(user.id) == owner { return proof_only(true) }

  before = reply_to(user, now, db, query)
  db.marks.put(contract_id, other_mark)
  after = reply_to(user, now, db, query)
  proof_only(identical(before, after))
}

// A buyer who has no department is told who they are, and nothing else.
pub fn newcomer_is_refused(user: User, now: Now, db: State, query: Query) -> Bool fails nothing {
  claim result

  if user.role != Role.buyer.rank() or db.buyers.has(user.id) or query is :me { return true }
  reply_to(user, now, db, query) is :refused(refusal) and refusal.kind is :forbidden
}
