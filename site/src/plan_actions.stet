// The planner's buttons at the top of a plan.
import calls
import icons { Icon }
import router
import widgets/dialog
import widgets/menus
import ../../share/calendar
import ../../src/naming { Named }
import ../../src/plans { ShownPlan }
import ./figures
import ./name_controls { RenameDialog }
import ./words

pub view PlanActions(plan: ShownPlan) {
  live id = plan.status.id
  live decision = calls.deciding_on(plan.status)
  var is_renaming = false

  action delete() {
    skip if running

    if await dialog.confirm(
      "Delete {plan.title}?",
      detail: deletion_warning(plan),
      accept: "Delete it",
      is_destructive: true,
    ) {
      await Server.plans.remove(@decision.seen)
      router.replace("/")
    }
  }

  <menus.Menu class="icon" aria-label="More actions">
    view label() { <Icon name={icons.ellipsis}/> }
    <menus.MenuItem on.click={@is_renaming = true}>"Rename"</menus.MenuItem>
    <menus.MenuItem on.click={delete()}>"Delete"</menus.MenuItem>
  </menus.Menu>
  if @is_renaming {
    <RenameDialog
      named={Named { id: @id, name: plan.title }}
      on.rename={_ = await Server.plans.rename(@id, value)}
      on.close={@is_renaming = false}
    />
  }
}

fn deletion_warning(plan: ShownPlan) -> Text {
  commitments = plan.status.committed.size.with_noun("commitment", "commitments")
  usual = "It has {commitments}. The departments' contracts stay as they are."
  if not calendar.has_begun(plan.status.start, plan.today) { return usual }

  handed_over = figures.handed_over(plan)
  worth = "worth {words.money(figures.total(handed_over))} a year"
  how_many = match handed_over.size {
    0 => "no contract has"
    1 => "1 contract {worth} has"
    else => "{words.contracts(handed_over.size)} {worth} have"
  }

  "This plan has begun, and {how_many} handed over to it. Deleting it can't be undone. {usual}"
}
