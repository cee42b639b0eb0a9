// The first screen has every plan, in the order of their starts.
import icons { Icon }
import ../../src/account
import ../../src/plans { ShownPlan }
import ./figures
import ./layout { Shell }
import ./words

view HomeScreen() at "/" in Shell {
  live me = await Server.account.me()
  live all_plans = await Server.plans.list()

  <title>"Joint plans"</title>
  <header>
    <hgroup>
      <h1>"Joint plans"</h1><p>"Separate contracts that end together can be replaced by one."</p>
    </hgroup>
    if @me.may_plan {
      <a class="button primary" href="/plans/new"><Icon name={icons.plus}/>"New plan"</a>
    }
  </header>
  if @all_plans.is_empty() { <FirstSteps/> }
  <div class="plan-cards">
    for plan in @all_plans key plan.status.id { <PlanCard plan={plan}/> }
  </div>
}

view FirstSteps() {
  <section class="card stack">
    <h2>"There are no plans yet"</h2>
    <ol class="first-steps">
      <li><strong>"An admin"</strong> " adds the departments, and invites their buyers."</li>
      <li><strong>"A planner"</strong> " adds categories, such as paper or cleaning."</li>
      <li><strong>"Each buyer"</strong> " enters their contracts and the extensions on offer."</li>
      <li>
        <strong>"The planner"</strong>
        " picks a month for a joint contract, and buyers commit to it."
      </li>
    </ol>
  </section>
}

view PlanCard(plan: ShownPlan) {
  live start = plan.status.start
  live whole = figures.total(figures.spent_on(plan))
  live joinable = figures.total(figures.joiners(plan, @start))
  live committed = figures.total(figures.committed(plan))

  <a class="card plan-card" href="/plans/{plan.status.id}" aria-label={plan.title}>
    <div class="row"><h2>{plan.title}</h2><span class="badge end">{plan.category}</span></div>
    <p>
      <strong class="start">{words.month(@start)}</strong> <span class="muted">
        " {words.time_until(@start, plan.today)}"
      </span>
    </p>
    <div class="share-bar" aria-hidden="true">
      <div class="can-join" style.width="{percent(@joinable, @whole)}%"></div>
      <div class="committed" style.width="{percent(@committed, @whole)}%"></div>
    </div>
    <dl>
      <div>
        <dt><i class="swatch committed"></i>"Committed"</dt><dd>{words.money(@committed)}</dd>
      </div>
      <div>
        <dt><i class="swatch can-join"></i>"Could join"</dt><dd>{words.money(@joinable)}</dd>
      </div>
      <div><dt><i class="swatch"></i>"Spent a year"</dt><dd>{words.money(@whole)}</dd></div>
    </dl>
    if plan.status.handovers == 0 and figures.best(plan) is some(best) and best.total > @joinable {
      <p class="hint">
        <Icon name={icons.star}/>
        "{words.month(best.start)} would bring {words.money(best.total - @joinable)} more."
      </p>
    }
  </a>
}

fn percent(part: Int, whole: Int) -> Int {
  if whole == 0 { 0 } else { part * 100 / whole }
}
