// What the server saves. Rows are held in memory, and each change is synced to a log on disk before
// the reply is sent. rules.stet says how they may change.
part rules
part validity

import time
import unicode
import server/members
import server/private_rows { Private }
import server/saved_state
import server/store
import ../share/calendar { StartMonth }
import ../share/spending { YearlyValue }
import ../share/term { EndDate, Extensions, Term }
import ./roles { Role }

// A form shows the message that follows each `where`.
pub type Name = Text
  where not it.is_blank() and it.char_count() <= 100, "Enter a name of up to 100 characters."

pub type Note = Text where it.char_count() <= 2_000, "Keep the note to 2,000 characters."

// Two names that differ only in case, or in the spaces round them, count as the same. naming.save
// is stricter, but this index can't be, since names that are already saved have to pass it.
pub data UniqueNames { name: store.Index<Text> }

pub UniqueNames is store.Indexes<Text, Name> {
  fn add_keys(edit self, _id: Text, name: Name) { @name.add_unique(unicode.name_key(name)) }
}

pub type NameTable = store.Table<Text, Name, store.InMemory, UniqueNames>

pub data Contract {
  department_id: Text,
  category_id: Text,
  title: Name,
  supplier: Name,
  yearly_value: YearlyValue,
  term: Term,
}

pub data ContractIndexes { department: store.Index<Text>, category: store.Index<Text> }

pub ContractIndexes is store.Indexes<Text, Contract> {
  fn add_keys(edit self, _id: Text, contract: Contract) {
    @department.add(contract.department_id)
    @category.add(contract.category_id)
  }
}

// The dates that a contract had before it was marked as extended. They can't be worked out from its
// new ones, since a short month moves the day. `id` tells this mark from one that's made again.
pub data Mark { id: Text, ends_on: EndDate, extensions: Extensions }

// Returns the contract with the dates that it had before this mark.
pub fn Mark.undone(self, contract: Contract) -> Contract {
  // The rules and the mutation both call this, so only these claims would notice a mistake in it.
  claim result.term.ends_on == @ends_on and result.term.extensions == @extensions
  claim result.term.notice_days == contract.term.notice_days
  claim Contract { ..result, term: contract.term } == contract

  Contract {
    ..contract,
    term: Term { ..contract.term, ends_on: @ends_on, extensions: @extensions },
  }
}

// A joint contract that would start on the first day of `start`.
pub data Plan { title: Name, category_id: Text, start: StartMonth }

pub data Commitment { buyer_id: Text, at: Moment }

// The index is unique, so no contract is committed to two plans.
pub data CommitmentIndexes { contract: store.Index<Text> }

pub CommitmentIndexes is store.Indexes<(Text, Text), Commitment> {
  fn add_keys(edit self, key: (Text, Text), _commitment: Commitment) { @contract.add_unique(key.1) }
}

pub type CommitmentTable = store.Table<(Text, Text), Commitment, store.InMemory, CommitmentIndexes>

pub type State {
  // By user id. Show these to others, and not email addresses.
  pub names: store.Table<Text, Name> = store.Table(),
  pub departments: NameTable = store.Table(),
  pub buyers: store.Table<Text, Text> = store.Table(),  // each buyer's department, by user id
  pub categories: NameTable = store.Table(),
  pub contracts: store.Table<Text, Contract, store.InMemory, ContractIndexes> = store.Table(),

  // By contract id. Each note's owner is the contract's department.
  pub notes: store.Table<Text, Private<Note>> = store.Table(),

  // By contract id. This is its latest mark, until that's undone or its dates are edited.
  pub marks: store.Table<Text, Mark> = store.Table(),
  pub plans: store.Table<Text, Plan> = store.Table(),

  // By plan id and contract id. The rules can't tell one mutation from another, so other modules
  // have to change this through State's methods, and main.stet says which mutations may call them.
  pub readonly commitments: CommitmentTable = store.Table(),
}

pub State is store.Tables

// Returns the department that someone may act for. Only a buyer has one.
pub fn State.department_of(self, user_id: Str, rank: Int) -> Text? {
  // The rules and the mutations both call this, so only this claim would notice a mistake in it.
  claim if result is some(id) { rank == Role.buyer.rank() and @buyers.row(user_id) == id }

  if rank == Role.buyer.rank() { @buyers.get(user_id) } else { none }
}

// Returns the id of the plan that a contract is committed to.
pub fn State.plan_id_of(self, contract_id: Str) -> Text? {
  // The rules and the mutations both call this too. There's only one answer, so this also says that
  // no contract is committed to two plans.
  claim every plan_id: Text {
    (result == plan_id) == (@commitments.row((plan_id, contract_id)) is not none)
  }

  ((plan_id, _), _) = try @commitments.find(it => it.contract, contract_id)
  plan_id
}

pub fn State.add_commitment(edit self, plan_id: Str, contract_id: Str, commitment: Commitment) {
  // It never replaces one, which would lose who made it.
  claim (old @commitments).row((plan_id, contract_id)) is none

  @commitments.insert((plan_id, contract_id), commitment)
}

pub fn State.drop_commitment(edit self, plan_id: Str, contract_id: Str) {
  @commitments.remove((plan_id, contract_id))
}

pub fn State.clear_commitments(edit self, plan_id: Str) {
  _ = @commitments.remove_range(:under(plan_id))
}

pub fn State.has_handed_over(self, plan_id: Str, contract_id: Str, today: time.Date) -> Bool {
  // The rules and the mutations both call this as well.
  claim result
    == (@commitments.row((plan_id, contract_id)) is not none
      and @plans.row(plan_id) is some(plan)
      and @contracts.row(contract_id) is some(contract)
      and contract.term.has_handed_over(plan.start, today))

  (some(plan), some(contract)) =
    (@plans.get(plan_id), @contracts.get(contract_id)) else return false
  @commitments.has((plan_id, contract_id)) and contract.term.has_handed_over(plan.start, today)
}

pub const database = saved_state.Database<State>.new()

// Users sign in with an email address that they've shown is theirs. Their session is in a cookie.
pub const store_options: saved_state.Options = saved_state.Options {
  members: members.Options {
    token_transport: :cookie,
    names: :confirmed_emails,
    top_role: Role.admin.rank(),  // An admin who leaves can then be removed by another.
  },
}
