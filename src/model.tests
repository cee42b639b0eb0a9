// Compares the server with a plain model of NOTES.md. The store's rules would all hold if every
// call were refused, so this also says which calls have to be accepted, and what each then saves.
// The model counts months by itself.
import calls { Seen }
import server/scenarios { TestClient }
import ../share/calendar { first_day, month }
import ./agency {
  Agency, changing, details_seen, entry_seen, marked, offer_seen, open_agency, status_seen,
  terms_seen,
}
import ./commitments
import ./contracts { Details, Marked }
import ./due
import ./main { play }
import ./plans

with scenarios

type Buyer = ann | bo      // Each has one contract.
type Lot = first | second  // Each has one plan.
type MonthsOn = Int where 0 <= it <= 4

// It's always a 1st, so one notice ends on a deadline in a month of 31 days, and one a day past it.
table Notice | days: Int {
  no_days    | 0
  thirty     | 30
  thirty_one | 31
  long       | 90
}

type Wording = nothing | note | title | supplier

type Step =
  | commit(Buyer, Lot)
  | withdraw(Buyer, Lot)
  | extend(Buyer)
  | undo(Buyer)
  | drop_extension(Buyer)
  | raise_value(Buyer)
  | set_notice(Buyer, Notice)
  | reword(Buyer, Wording)
  | replace_contract(Buyer)
  | move(Lot, MonthsOn)
  | replace_plan(Lot)
  | next_month

// `starts` has the month that follows each end that the contract could still have, and
// `before_mark` has what those were before the mark that can be undone.
data ModelContract {
  id: Text,
  value: Int,
  starts: List<Int>,
  before_mark: List<Int>? = none,
  notice: Int = 0,
  lot: Lot? = none,
}

data ModelPlan { id: Text, start: Int }

// It's always the 1st of `this_month`.
data World {
  us: Agency,
  this_month: Int,
  contracts: List<ModelContract> = [],
  plans: List<ModelPlan> = [],
}

fn World.client(self, buyer: Buyer) -> TestClient {
  if buyer is :ann { @us.ann } else { @us.bo }
}

// Ann's contract ends this month, and Bo's next.
fn World.new_contract(self, buyer: Buyer) -> ModelContract {
  start = @this_month + if buyer is :ann { 1 } else { 2 }
  last_day = first_day(start).plus_days(-1) else panic("that's in range")
  details = @us.paper_contract(buyer.name, 100, "{last_day}", [1, 2])
  ModelContract {
    id: if buyer is :ann { @us.add_anns(details) } else { @us.add_bos(details) },
    value: 100,
    starts: [start, start + 1, start + 3],
  }
}

// Both new contracts fit the first plan. Only Ann's fits the second, with all of its extensions.
fn World.new_plan(self, lot: Lot) -> ModelPlan {
  start = @this_month + if lot is :first { 2 } else { 4 }
  ModelPlan { id: @us.pat.send(Server.plans.add(lot.name, @us.paper, start)), start }
}

fn World.has_handed_over(self, contract: ModelContract, lot: Lot) -> Bool {
  start = @plans[Int(lot)].start
  contract.lot == lot and start <= @this_month and contract.starts[0] == start
}

// Returns the days from today to the next extension's deadline, which are negative if it's late.
fn World.days_left(self, contract: ModelContract) -> Int {
  first_day(contract.starts[0]).day_number()
    - 1
    - contract.notice
    - first_day(@this_month).day_number()
}

fn World.can_join(self, contract: ModelContract, start: Int) -> Bool {
  if contract.starts[0] == start { return start > @this_month }
  contract.starts.has(start) and @days_left(contract) >= 0
}

// Everyone who may not make the call tries it first. A refusal has to be explained, so a 500 from
// one of the store's rules doesn't count as one.
fn expect_reply(
  caller: TestClient,
  others: [TestClient],
  is_allowed: Bool,
  call: fn(TestClient) -> scenarios.Reply,
) {
  for other in others { expect call(other).status() == 403 }
  expect call(caller).status() == if is_allowed { 200 } else { 400 }
}

fn World.as_buyer(self, buyer: Buyer, is_allowed: Bool, call: fn(TestClient) -> scenarios.Reply) {
  other_buyer = @client(if buyer is :ann { :bo } else { :ann })
  expect_reply(@client(buyer), [other_buyer, @us.pat, @us.admin], is_allowed, call)
}

fn World.as_planner(self, is_allowed: Bool, call: fn(TestClient) -> scenarios.Reply) {
  expect_reply(@us.pat, [@us.ann, @us.bo], is_allowed, call)
}

fn World.commit(edit self, buyer: Buyer, lot: Lot) {
  (contract, plan) = (@contracts[Int(buyer)], @plans[Int(lot)])
  is_allowed = contract.lot == lot or (contract.lot is none and @can_join(contract, plan.start))
  offer = offer_seen(@us.pat, plan.id, contract.id)
  @as_buyer(buyer, is_allowed, it => it.post_call(Server.commitments.commit(offer)))
  if is_allowed { @contracts[Int(buyer)].lot = lot }
}

fn World.withdraw(edit self, buyer: Buyer, lot: Lot) {
  offer = offer_seen(@us.pat, @plans[Int(lot)].id, @contracts[Int(buyer)].id)
  is_allowed = not @has_handed_over(@contracts[Int(buyer)], lot)
  @as_buyer(buyer, is_allowed, it => it.post_call(Server.commitments.withdraw(offer)))
  if is_allowed and @contracts[Int(buyer)].lot == lot { @contracts[Int(buyer)].lot = none }
}

fn World.extend(edit self, buyer: Buyer) {
  contract = @contracts[Int(buyer)]
  would_overlap = contract.lot is some(lot) and contract.starts[0] == @plans[Int(lot)].start
  is_allowed = contract.starts.size > 1 and not would_overlap
  seen = terms_seen(@us.pat, contract.id)
  @as_buyer(buyer, is_allowed, it => it.post_call(Server.contracts.extend(seen)))
  if is_allowed {
    @contracts[Int(buyer)].before_mark = contract.starts
    _ = @contracts[Int(buyer)].starts.remove(0)
  }
}

fn World.undo(edit self, buyer: Buyer) {
  contract = @contracts[Int(buyer)]
  restored = if Lot.all.any(lot => @has_handed_over(contract, lot)) {
    none
  } else {
    contract.before_mark
  }

  made_up = Marked { contract_id: contract.id, mark_id: "", ended_on: first_day(@this_month) }
  seen = Seen.of(marked(@client(buyer), contract.id) else made_up)
  @as_buyer(buyer, restored is not none, it => it.post_call(Server.contracts.undo_mark(seen)))
  if restored is some(starts) {
    @contracts[Int(buyer)] = ModelContract { ..contract, starts, before_mark: none }
  }
}

// Edits away the last extension, if there's one left.
fn World.drop_extension(edit self, buyer: Buyer) {
  ModelContract { id, starts, lot, .. } = @contracts[Int(buyer)]
  if starts.size == 1 { return }
  change = changing(@client(buyer), id, it => {
    it.term.extensions = it.term.extensions[..starts.size - 2]
  })

  @as_buyer(buyer, lot is none, it => it.post_call(change))
  if lot is none {
    _ = @contracts[Int(buyer)].starts.pop()
    @contracts[Int(buyer)].before_mark = none
  }
}

fn World.raise_value(edit self, buyer: Buyer) {
  ModelContract { id, value, lot, .. } = @contracts[Int(buyer)]
  change = changing(@client(buyer), id, it => { it.yearly_value = value + 1 })
  @as_buyer(buyer, lot is none, it => it.post_call(change))
  if lot is none { @contracts[Int(buyer)].value += 1 }
}

fn World.set_notice(edit self, buyer: Buyer, days: Int) {
  contract = @contracts[Int(buyer)]
  is_allowed = days == contract.notice or not Lot.all.any(lot => @has_handed_over(contract, lot))
  change = changing(@client(buyer), contract.id, it => { it.term.notice_days = days })
  @as_buyer(buyer, is_allowed, it => it.post_call(change))
  if is_allowed { @contracts[Int(buyer)].notice = days }
}

// This is always allowed, and changes nothing that the model keeps.
fn World.reword(self, buyer: Buyer, wording: Wording) {
  id = @contracts[Int(buyer)].id
  was = details_seen(@client(buyer), id)
  reworded = match wording {
    :nothing => copy was
    :note => Details { ..was, note: "{was.note}!" }
    :title => Details { ..was, title: "{was.title}!" }
    :supplier => Details { ..was, supplier: "{was.supplier}!" }
  }

  change = changing(@client(buyer), id, it => { it = reworded })
  @as_buyer(buyer, true, it => it.post_call(change))
  expect details_seen(@client(buyer), id) == reworded
}

fn World.replace_contract(edit self, buyer: Buyer) {
  is_allowed = @contracts[Int(buyer)].lot is none
  seen = entry_seen(@client(buyer), @contracts[Int(buyer)].id)
  @as_buyer(buyer, is_allowed, it => it.post_call(Server.contracts.remove(seen)))
  if is_allowed { @contracts[Int(buyer)] = @new_contract(buyer) }
}

fn World.move(edit self, lot: Lot, start: Int) {
  is_same = start == @plans[Int(lot)].start
  is_fixed = @contracts.any(it => @has_handed_over(it, lot))
  is_allowed = is_same or (start > @this_month and not is_fixed)
  seen = status_seen(@us.pat, @plans[Int(lot)].id)
  joiners = @contracts.filter(it => (it.lot else lot) == lot and @can_join(it, start))
  amount = joiners.sum(it => it.value)
  for wrong in [amount - 1, amount + 1] {
    @as_planner(is_same, it => it.post_call(Server.plans.move_start(seen, start, wrong)))
  }

  @as_planner(is_allowed, it => it.post_call(Server.plans.move_start(seen, start, amount)))
  if is_allowed and not is_same {
    @plans[Int(lot)].start = start
    @release(lot)
  }
}

fn World.replace_plan(edit self, lot: Lot) {
  seen = status_seen(@us.pat, @plans[Int(lot)].id)
  @as_planner(true, it => it.post_call(Server.plans.remove(seen)))
  @release(lot)
  @plans[Int(lot)] = @new_plan(lot)
}

fn World.release(edit self, lot: Lot) {
  for edit contract in @contracts {
    if contract.lot == lot { contract.lot = none }
  }
}

fn World.expect_agreement(self) {
  listed = @us.pat.send(Server.contracts.list())
  expect listed.size == 2
  for contract in @contracts {
    saved = listed.first_where(it => it.terms.id == contract.id) else panic("a contract is missing")
    expect saved.terms.yearly_value == contract.value
    expect saved.terms.term.starts() == contract.starts
    expect saved.terms.term.notice_days == contract.notice
    expect saved.committed_to?.id == contract.lot.map(lot => @plans[Int(lot)].id)
  }

  for buyer in Buyer.all {
    contract = @contracts[Int(buyer)]
    mark = marked(@client(buyer), contract.id)
    expect mark?.ended_on.plus_days(1) == contract.before_mark.map(it => first_day(it[0]))
  }

  shown = @us.ann.send(Server.plans.list())
  expect shown.size == 2
  for lot in Lot.all {
    plan =
      shown.first_where(it => it.status.id == @plans[Int(lot)].id) else panic("a plan is missing")
    expect plan.status.start == @plans[Int(lot)].start
    expect plan.status.committed.sorted()
      == @contracts.filter(it => it.lot == lot).map(it => it.id).sorted()
    expect plan.status.handovers == @contracts.count(it => @has_handed_over(it, lot))
  }

  @expect_due(@us.pat, @contracts)
  for buyer in Buyer.all { @expect_due(@client(buyer), [@contracts[Int(buyer)]]) }
}

// Returns the ids of the plans that are waiting for the contract to be extended.
fn World.waiting_for(self, contract: ModelContract) -> List<Text> {
  lots = Lot.all.filter(lot => {
    start = @plans[Int(lot)].start
    start != contract.starts[0]
      and (contract.lot == lot or (contract.lot is none and @can_join(contract, start)))
  })

  lots.map(lot => copy @plans[Int(lot)].id).sorted()
}

fn World.expect_due(self, person: TestClient, watched: [ModelContract]) {
  wanted = watched.filter(it => not @waiting_for(it).is_empty())
  rows = person.send(Server.due.list()).rows
  expect rows.size == wanted.size
  for contract in wanted {
    row = rows.first_where(it => it.terms.id == contract.id) else panic("a row is missing")
    expect row.deadline == first_day(@this_month).plus_days(@days_left(contract))
    expect row.plans.map(it => copy it.id).sorted() == @waiting_for(contract)
    expect row.is_committed == (contract.lot is not none)
  }

  expect person.send(Server.due.count_pressing()) == wanted.count(it => @days_left(it) <= 30)
}

fn compare(steps: [Step]) {
  var world = World { us: open_agency(), this_month: month("2027-03") }
  world.contracts = Buyer.all.map(buyer => world.new_contract(buyer))
  world.plans = Lot.all.map(lot => world.new_plan(lot))
  for step in steps {
    match step {
      :commit(buyer, lot) => world.commit(buyer, lot)
      :withdraw(buyer, lot) => world.withdraw(buyer, lot)
      :extend(buyer) => world.extend(buyer)
      :undo(buyer) => world.undo(buyer)
      :drop_extension(buyer) => world.drop_extension(buyer)
      :raise_value(buyer) => world.raise_value(buyer)
      :set_notice(buyer, notice) => world.set_notice(buyer, notice.days)
      :reword(buyer, wording) => world.reword(buyer, wording)
      :replace_contract(buyer) => world.replace_contract(buyer)
      :move(lot, months_on) => world.move(lot, world.this_month + months_on)
      :replace_plan(lot) => world.replace_plan(lot)
      :next_month => {
        world.this_month += 1

        // This restarts the server too.
        world.us = world.us.on_day("{first_day(world.this_month)}")
      }
    }

    world.expect_agreement()
  }
}

// A drawn list is usually short, and an array is always long enough for its steps to meet.
test "the server accepts and saves just what a plain model does" (steps: [Step; 24]) {
  set_time_limit(120s)
  play(() => compare(steps))
}

test "a committed contract takes the extensions that it needs, even late, and no more" {
  lot = each(Lot.first, Lot.second)
  play(() => compare([
    :commit(:ann, lot),
    :commit(:bo, lot),
    :withdraw(:ann, if lot is :first { :second } else { :first }),
    :next_month,
    :extend(:ann),
    :extend(:ann),
    :extend(:ann),
    :extend(:bo),
    :withdraw(:ann, lot),
    :commit(:ann, lot),
  ]))
}

test "one handover fixes its plan until that's deleted, and an overdue contract beside it can go" {
  anns_step = each(Step.withdraw(:ann, :first), Step.extend(:ann))
  play(() => compare([
    :commit(:ann, :first),
    :commit(:bo, :first),
    :next_month,
    :next_month,
    anns_step,
    :withdraw(:ann, :first),
    :withdraw(:bo, :first),
    :withdraw(:bo, :second),
    :move(:first, 0),
    :move(:first, 1),
    :move(:second, 1),
    :replace_plan(:first),
    :extend(:bo),
  ]))
}

test "no rewording drops a commitment, before its handover or after" {
  reword = Step.reword(:bo, Wording.all[each(0..Wording.all.size)])
  play(() => compare([:commit(:bo, :first), reword, :next_month, :next_month, reword]))
}

test "a notice stops a commitment only once its deadline has passed, and is fixed by a handover" {
  notice = Notice.all[each(0..Notice.all.size)]
  play(() => compare([
    :set_notice(:ann, notice),
    :set_notice(:bo, notice),
    :commit(:ann, :second),
    :commit(:bo, :first),
    :extend(:ann),
    :commit(:ann, :second),
    :next_month,
    :next_month,
    :set_notice(:ann, :long),
    :set_notice(:bo, :long),
  ]))
}

test "a mark can be undone after any step but an edit of the dates, an undo or a handover" {
  between = each(
    Step.commit(:ann, :first),
    Step.commit(:ann, :second),
    Step.extend(:ann),
    Step.undo(:ann),
    Step.drop_extension(:ann),
    Step.raise_value(:ann),
    Step.set_notice(:ann, :long),
    Step.reword(:ann, :title),
    Step.replace_contract(:ann),
  )
  months: List<Step> = List.filled(each(0, 2), Step.next_month)
  play(() => compare([Step.extend(:ann), between] + months + [Step.undo(:ann), Step.undo(:ann)]))
}
