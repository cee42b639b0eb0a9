// The dialogs in which an admin invites someone, or changes their role or department.
import editing { Draft }
import widgets/dialog
import widgets/toasts
import ../../src/naming { Named }
import ../../src/people { Invitation, Person, Position }
import ../../src/roles { Role }
import ./layout { Field, FormButtons }

pub view InviteDialog(choices: List<Named>, on.close) {
  var draft = Draft<Invitation>.blank()

  <dialog.Dialog aria-label="Invite someone" on.close={on.close()}>
    // The key is a constant because this form is never for a saved record.
    <form
      edits={edit @draft}
      key={1}
      on.submit={
        await Server.people.invite(form)
        toasts.show("The invitation is on its way.", kind: :success)
        await on.close()
      }
    >
      <h2>"Invite someone"</h2>
      <Field label="Their name" value={edit @draft.name} required autocomplete="off"/>
      <Field
        label="Their email"
        value={edit @draft.email}
        type="email"
        required
        autocomplete="off"
      />
      <PositionFields position={edit @draft.position} choices={choices}/>
      <FormButtons accept="Invite" on.cancel={on.close()}/>
    </form>
  </dialog.Dialog>
}

pub view PositionDialog(person: Person, choices: List<Named>, on.close) {
  var draft = Draft.of(person.position)

  <dialog.Dialog aria-label="Role and department" on.close={on.close()}>
    <form
      edits={edit @draft}
      key={person.id}
      on.submit={
        await Server.people.set_position(person.id, form)
        await on.close()
      }
    >
      <h2>{person.name}</h2>
      <PositionFields position={edit @draft} choices={choices}/>
      <FormButtons accept="Save" on.cancel={on.close()}/>
    </form>
  </dialog.Dialog>
}

view PositionFields(edit position: Draft<Position>, choices: List<Named>) {
  <label>
    "Their role"
    <select value={edit @position.role}>
      for role in Role.all key role { <option value={role}>{role.label}</option> }
    </select>
  </label>
  match @position.role.value() {
    some(:admin) => <p class="muted">
      "An admin can demote or disable any other admin, including you."
    </p>
    some(:planner) => <p class="muted">
      "A planner makes joint plans, and can't commit anyone to them."
    </p>
    else => {
      <label>
        "Their department"
        <select value={edit @position.department_id}>
          <option value="">"None yet"</option>
          for department in choices { <option value={department.id}>{department.name}</option> }
        </select>
      </label>
    }
  }
}
