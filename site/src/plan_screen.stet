// One plan: where it stands, and what other starting months would bring.
import locale
import time { YearMonth }
import ../../share/calendar { Month, StartMonth }
import ../../src/account
import ../../src/plans { ShownPlan }
import ./figures
import ./layout { Shell }
import ./month_picker { MonthPicker }
import ./own_contracts { OwnContracts }
import ./plan_actions { PlanActions }
import ./plan_table { PlanTable }
import ./words

// The month that's being tried is in the address, so that it can be sent to a colleague.
view PlanScreen(id: Text, edit month: YearMonth? = none) at "/plans/{id}" in Shell {
  live me = await Server.account.me()
  live plan = await Server.plans.one(id)
  live tried: Month = as_start(@month) else @plan.status.start
  live spent_on = figures.spent_on(@plan)
  live ended = @plan.candidates.size - @spent_on.size

  fn try_month(start: Month) {
    @month = if start == @plan.status.start { none } else { calendar.first_day(start).year_month() }
  }

  <title>{@plan.title}</title>
  <header>
    <hgroup>
      <h1>{@plan.title}</h1>
      <p>
        "{@plan.category} · {words.contracts(@spent_on.size)} worth {words.money(figures.total(@spent_on))} a year"
        if @ended > 0 { " · {@ended.with_commas()} ended" }
      </p>
    </hgroup>
    if @me.may_plan { <PlanActions plan={@plan}/> }
  </header>
  <PlanStats plan={@plan}/>
  if @me.department is not none { <OwnContracts plan={@plan}/> }
  <section class="card stack">
    <h2>"Try a starting month"</h2>
    <MonthPicker plan={@plan} tried={@tried} may_move={@me.may_plan} on.pick={try_month(value)}/>
    if @plan.candidates.is_empty() {
      <p class="empty">"No department has entered a contract for {@plan.category} yet."</p>
    } else {
      <Outcome plan={@plan} tried={@tried}/>
      <PlanTable plan={@plan} start={@tried}/>
    }
  </section>
}

fn as_start(month: YearMonth?) -> StartMonth? {
  StartMonth.of(calendar.month_of((try month).first_day()))
}

view PlanStats(plan: ShownPlan) {
  live start = plan.status.start
  live joiners = figures.joiners(plan, @start)
  live committed = figures.committed(plan)

  <dl class="stats">
    <div>
      <dt>"Planned start"</dt>
      <dd>{words.month(@start)}</dd>
      <dd>{words.time_until(@start, plan.today)}</dd>
    </div>
    <div>
      <dt>"Could join"</dt>
      <dd>{words.money(figures.total(@joiners))}</dd>
      <dd>"a year, in {words.contracts(@joiners.size)}"</dd>
    </div>
    <div>
      <dt>"Committed"</dt>
      <dd>{words.money(figures.total(@committed))}</dd>
      <dd>"a year, in {words.contracts(@committed.size)}"</dd>
    </div>
    if figures.best(plan) is some(best) {
      <div>
        <dt>"Best month"</dt>
        <dd>{words.month(best.start)}</dd>
        <dd>"{words.money(best.total)} a year"</dd>
      </div>
    }
  </dl>
}

view Outcome(plan: ShownPlan, tried: Month) {
  live joiners = figures.joiners(plan, tried)
  live gain = figures.total(@joiners) - figures.total(figures.joiners(plan, plan.status.start))

  <p role="status" class="outcome">
    "A start in {words.month(tried)} brings together "
    <strong>"{words.money(figures.total(@joiners))} a year"</strong>
    " from {@joiners.size} of {words.contracts(plan.candidates.size)}. "
    if @gain > 0 {
      <span class="success">"That's {words.money(@gain)} more than planned."</span>
    }
    if @gain < 0 {
      <span class="warning">"That's {words.money(-@gain)} less than planned."</span>
    }
  </p>
  if figures.first_deadline(plan, tried) is some(first) {
    <p class="first-deadline">
      "First deadline: {locale.date(first.day)}, for {words.money(first.total)} a year."
    </p>
  }
}
