// The people, contracts and plans that most scenes need, and the calls that they make.
import calls { Edit, ExportCall, Seen }
import time
import server/scenarios { TestClient }
import ../share/calendar { Month, date, month }
import ../share/spending { Terms }
import ../share/term { Extensions, NoticeDays, Term }
import ./categories
import ./commitments { Offer }
import ./contracts { Details, Entry, Marked, NewContract }
import ./departments
import ./plans { Status }
import ./users { invited, signed_in }

// ## The agency and its contracts

// Pat is the planner. Ann buys for Health, and Bo for Justice.
pub data Agency {
  admin: TestClient,
  pat: TestClient,
  ann: TestClient,
  bo: TestClient,
  health: Text,
  justice: Text,
  paper: Text,
}

pub fn open_agency() -> Agency {
  admin = signed_in("admin")
  health = admin.send(Server.departments.add("Health"))
  justice = admin.send(Server.departments.add("Justice"))
  pat = invited("pat", :planner)
  ann = invited("ann", department_id: health)
  bo = invited("bo", department_id: justice)
  paper = pat.send(Server.categories.add("Paper"))
  Agency { admin, pat, ann, bo, health, justice, paper }
}

pub fn Agency.paper_contract(
  self,
  title: Str,
  yearly_value: Int,
  ends_on: Str,
  extensions: Extensions,
  notice_days: NoticeDays = 0,
) -> Details {
  @paper_details(title, yearly_value, ending(ends_on, extensions, notice_days: notice_days))
}

fn Agency.paper_details(self, title: Str, yearly_value: Int, dates: Term) -> Details {
  Details { title, supplier: "Northmill", category_id: @paper, yearly_value, term: dates }
}

pub fn ending(last_day: Str, extensions: Extensions, notice_days: NoticeDays = 0) -> Term {
  Term { ends_on: date(last_day), extensions, notice_days }
}

// ## Plans to start from

pub data PaperIds { plan: Text, anns: Text, bos: Text }

// "Joint paper", with Ann's "Copier paper" and Bo's "Court forms". By default Ann's fits July 2028,
// July 2027 and January 2029, and Bo's fits July 2028 and January 2028.
pub fn paper_plan(
  start: Str = "2028-07",
  anns: Term = ending("2027-06-30", [12, 6]),
  bos: Term = ending("2027-12-31", [6]),
  bos_value: Int = 90_000,
) -> (Agency, PaperIds) {
  us = open_agency()
  ids = PaperIds {
    plan: us.add_plan("Joint paper", start),
    anns: us.add_anns(us.paper_details("Copier paper", 400_000, anns)),
    bos: us.add_bos(us.paper_details("Court forms", bos_value, bos)),
  }

  (us, ids)
}

// Ann's contract needs notice by April 1, 2027, and Bo's by December 31. Eve buys for Education,
// whose contract has no extensions and fits January 2029.
pub fn notice_plan(
  anns_extensions: Extensions = [12, 6],
  bos_notice: NoticeDays = 0,
) -> (Agency, PaperIds) {
  (us, ids) = paper_plan(
    anns: ending("2027-06-30", anns_extensions, notice_days: 90),
    bos: ending("2027-12-31", [6], notice_days: bos_notice),
  )
  education = us.admin.send(Server.departments.add("Education"))
  eve = invited("eve", department_id: education)
  _ = eve.send(adding(education, us.paper_contract("School paper", 200_000, "2028-12-31", [])))
  (us, ids)
}

// The plan starts in April 2027, as Ann's contract ends.
pub fn april_plan(bos_value: Int = 90_000, anns_extensions: Extensions = []) -> (Agency, PaperIds) {
  paper_plan(
    start: "2027-04",
    anns: ending("2027-03-31", anns_extensions),
    bos: ending("2027-12-31", []),
    bos_value: bos_value,
  )
}

// Ann has committed her contract, which hands over on April 1 and has an extension of a year. Bo's
// would bring $100,000 more in January 2028.
pub fn handover_plan() -> (Agency, PaperIds) {
  (us, ids) = april_plan(bos_value: 500_000, anns_extensions: [12])
  us.commit_anns(ids)
  (us, ids)
}

// The plan starts in May instead, and it's May 1. Ann's contract is committed, but the extension
// that takes it to April 30 hasn't been marked.
pub fn overdue_plan() -> (Agency, PaperIds) {
  (us, ids) = april_plan(bos_value: 500_000, anns_extensions: [1])
  us.move(ids.plan, "2027-05")
  us.commit_anns(ids)
  (us.on_day("2027-05-01"), ids)
}

// ## Later days

// Skips to a later day. Sessions don't last that long, so everyone signs in again.
pub fn Agency.on_day(self, day: Str) -> Agency {
  scenarios.kill()
  scenarios.wait(24h * time.days_between(time.date(Clock.now()), date(day)))
  scenarios.start([])
  Agency {
    ..self,
    admin: signed_in("admin"),
    pat: signed_in("pat"),
    ann: signed_in("ann"),
    bo: signed_in("bo"),
  }
}

// Skips to the last minute of a day, so that a screen can be open as the next one begins.
pub fn Agency.on_last_night(self, day: Str = "2027-03-31") -> Agency {
  us = @on_day(day)
  scenarios.wait(date(day).start_of_day() + 24h - Clock.now() - 1m)
  us
}

// ## What someone's screen would show now

pub fn terms_seen(person: TestClient, contract_id: Str) -> Seen<Terms> {
  Seen.of(person.send(Server.contracts.one(contract_id)).terms)
}

pub fn details_seen(person: TestClient, id: Str) -> Details {
  person.send(Server.contracts.one(id)).details
}

pub fn entry_seen(person: TestClient, id: Str) -> Seen<Entry> {
  Seen.of(Entry { id, details: details_seen(person, id) })
}

pub fn marked(person: TestClient, id: Str) -> Marked? {
  person.send(Server.contracts.one(id)).marked
}

pub fn mark_seen(buyer: TestClient, id: Str) -> Seen<Marked> {
  Seen.of(marked(buyer, id) else panic("it has no mark"))
}

pub fn status_seen(person: TestClient, plan_id: Str) -> Seen<Status> {
  Seen.of(person.send(Server.plans.one(plan_id)).status)
}

pub fn offer_seen(person: TestClient, plan_id: Str, contract_id: Str) -> Seen<Offer> {
  plan = person.send(Server.plans.one(plan_id))
  standing = plan.candidates.first_where(it => it.terms.id == contract_id)?.standing
  Seen.of(Offer {
    plan_id,
    start: plan.status.start,
    terms: terms_seen(person, contract_id).value,
    committed_at: if standing is some(:committed(signature)) { signature.at } else { none },
  })
}

pub fn Agency.term_of(self, contract_id: Str) -> Term { terms_seen(@ann, contract_id).value.term }

pub fn Agency.committed_to(self, plan_id: Str) -> List<Text> {
  status_seen(@pat, plan_id).value.committed
}

// ## The call that their screen would make now, which can be sent later or by someone else

pub fn adding(department_id: Str, details: Details) -> ExportCall<Text> {
  Server.contracts.add(NewContract { department_id, details })
}

pub fn changing(buyer: TestClient, id: Str, change: fn(edit Details)) -> ExportCall<Details> {
  was = details_seen(buyer, id)
  var edited = copy was
  change(edit edited)
  Server.contracts.update(id, Edit.of(was, edited))
}

pub fn removing(person: TestClient, contract_id: Str) -> ExportCall<()> {
  Server.contracts.remove(entry_seen(person, contract_id))
}

pub fn marking(person: TestClient, contract_id: Str) -> ExportCall<()> {
  Server.contracts.extend(terms_seen(person, contract_id))
}

pub fn undoing(buyer: TestClient, contract_id: Str) -> ExportCall<()> {
  Server.contracts.undo_mark(mark_seen(buyer, contract_id))
}

pub fn committing(person: TestClient, plan_id: Str, contract_id: Str) -> ExportCall<()> {
  Server.commitments.commit(offer_seen(person, plan_id, contract_id))
}

pub fn withdrawing(person: TestClient, plan_id: Str, contract_id: Str) -> ExportCall<()> {
  Server.commitments.withdraw(offer_seen(person, plan_id, contract_id))
}

// This picks the contracts by itself, so the move is refused if the server picks the wrong ones.
pub fn Agency.moving(self, plan_id: Str, start: Month) -> ExportCall<()> {
  plan = @pat.send(Server.plans.one(plan_id))
  available = plan.candidates.filter(it => it.standing is not :elsewhere(_)).map(it => it.terms)
  Server.plans.move_start(
    Seen.of(plan.status),
    start,
    spending.joined_at(available, start, plan.today),
  )
}

// ## Making such a call at once
// Ann acts for a contract, unless the name says Bo, and Pat for a plan. Each fails if it's refused.

pub fn Agency.add_anns(self, details: Details) -> Text { @ann.send(adding(@health, details)) }

pub fn Agency.add_bos(self, details: Details) -> Text { @bo.send(adding(@justice, details)) }

pub fn Agency.change(self, contract_id: Str, change: fn(edit Details)) {
  _ = @ann.send(changing(@ann, contract_id, change))
}

pub fn Agency.set_notice(self, contract_id: Str, days: NoticeDays) {
  @change(contract_id, it => { it.term.notice_days = days })
}

pub fn Agency.mark(self, contract_id: Str) { @ann.send(marking(@ann, contract_id)) }

pub fn Agency.undo(self, contract_id: Str) { @ann.send(undoing(@ann, contract_id)) }

pub fn Agency.commit(self, plan_id: Str, contract_id: Str) {
  @ann.send(committing(@ann, plan_id, contract_id))
}

pub fn Agency.commit_anns(self, ids: PaperIds) { @commit(ids.plan, ids.anns) }

pub fn Agency.commit_bos(self, ids: PaperIds) { @bo.send(committing(@bo, ids.plan, ids.bos)) }

pub fn Agency.withdraw_anns(self, ids: PaperIds) {
  @ann.send(withdrawing(@ann, ids.plan, ids.anns))
}

pub fn Agency.add_plan(self, title: Str, start: Str) -> Text {
  @pat.send(Server.plans.add(title, @paper, month(start)))
}

pub fn Agency.move(self, plan_id: Str, start: Str) { @pat.send(@moving(plan_id, month(start))) }

pub fn Agency.delete_plan(self, plan_id: Str) {
  @pat.send(Server.plans.remove(status_seen(@pat, plan_id)))
}

// Edits the first contract of this buyer's department, and does nothing if that's refused.
pub fn try_change(buyer: TestClient, change: fn(edit Details)) {
  own = buyer.send(Server.contracts.list()).first_where(it => it.is_own) else panic("it has none")
  _ = buyer.post_call(changing(buyer, own.terms.id, change))
}
