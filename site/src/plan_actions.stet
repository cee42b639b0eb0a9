// The planner's buttons at the top of a plan.
import calls
import icons { Icon }
import router
import widgets/dialog
import widgets/menus
import ../../src/departments { Named }
import ../../src/plans { Plan }
import ./name_controls { RenameDialog }

pub view PlanActions(plan: Plan) {
  live id = plan.status.id
  live decision = calls.deciding_on(plan.status)
  live commitments = plan.status.committed.size.with_noun("commitment", "commitments")
  var is_renaming = false

  action delete() {
    skip if running

    detail = "It has {@commitments}. The departments' contracts stay as they are."
    if await dialog.confirm(
      "Delete {plan.title}?",
      detail: detail,
      accept: "Delete it",
      is_destructive: true,
    ) {
      await Server.plans.remove(@decision.seen)
      router.replace("/")
    }
  }

  <menus.Menu class="icon" aria-label="More actions">
    view label() { <Icon name={icons.ellipsis}/> }
    <menus.MenuItem on.click={@is_renaming = true}>"Rename"</menus.MenuItem>
    <menus.MenuItem on.click={delete()}>"Delete"</menus.MenuItem>
  </menus.Menu>
  if @is_renaming {
    <RenameDialog
      named={Named { id: @id, name: plan.title }}
      on.rename={_ = await Server.plans.rename(@id, value)}
      on.close={@is_renaming = false}
    />
  }
}
