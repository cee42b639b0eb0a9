// The controls for trying other starting months, and for moving the plan to one.
import calls
import icons { Icon }
import widgets/dialog
import ../../share/calendar { Month }
import ../../share/candidates
import ../../src/plans { ShownPlan, Status }
import ./figures
import ./start_choices { start_choices }
import ./words

pub view MonthPicker(plan: ShownPlan, tried: Month, may_move: Bool, on.pick: Month) {
  live choices = start_choices(candidates.available(plan.candidates), plan.today, tried)
  live earlier = @choices.last_where(month => month < tried)
  live later = @choices.first_where(month => month > tried)
  live best = figures.best(plan)
  live has_begun = calendar.has_begun(tried, plan.today)
  live has_handover = plan.status.handovers > 0

  <div class="row">
    <div class="row stepper">
      <button
        class="icon"
        aria-label="Earlier month"
        disabled={@earlier is none}
        on.click={on.pick(@earlier else tried)}
      >
        <Icon name={icons.chevron_left}/>
      </button>
      <select aria-label="Month to try" value={tried} on.change={on.pick(value)}>
        for month in @choices { <option value={month}>{words.month(month)}</option> }
      </select>
      <button
        class="icon"
        aria-label="Later month"
        disabled={@later is none}
        on.click={on.pick(@later else tried)}
      >
        <Icon name={icons.chevron_right}/>
      </button>
    </div>
    if @best is some(best) and best.start != tried {
      <button class="ghost" on.click={on.pick(best.start)}>
        <Icon name={icons.star}/>"Try the best month"
      </button>
    }
    if tried != plan.status.start {
      <button class="ghost" on.click={on.pick(plan.status.start)}>
        <Icon name={icons.undo_2}/>"Back to the planned start"
      </button>
      if may_move and not @has_begun and not @has_handover {
        <MoveButton
          status={plan.status}
          start={tried}
          amount={figures.total(figures.joiners(plan, tried))}
        />
      }
    }
  </div>
  if @has_handover {
    <p class="alert">"A contract has handed over to this plan, so its start can't be moved."</p>
  }
  if tried != plan.status.start and @has_begun {
    <p class="alert warning">
      "{words.month(tried)} has begun, so the start can't be moved there."
    </p>
  }
}

view MoveButton(status: Status, start: Month, amount: Int) {
  live decision = calls.deciding_on(status)

  fn move_start() {
    // These are taken before the question, since the screen behind it goes on changing.
    (tried, shown) = (copy start, copy amount)
    count = status.committed.size
    detail = if count == 0 {
      "Nobody has committed yet."
    } else {
      "This clears {count.with_noun("commitment", "commitments")}. Buyers will have to commit again."
    }

    question = "Move the start to {words.month(start)}?"
    if await dialog.confirm(
      question,
      detail: detail,
      accept: "Move it",
      is_destructive: count > 0,
    ) {
      await Server.plans.move_start(@decision.seen, tried, shown)
    }
  }

  <button class="primary end" on.click={await move_start()}>
    "Move the start to {words.month(start)}"
  </button>
}
