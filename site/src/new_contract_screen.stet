// The form for a new contract.
//
// A contract is only added to the department that it was begun for, though an admin may move its
// buyer meanwhile. So the draft has that department, and keeps it wherever the typing is kept.
import drafts
import editing { Draft }
import router
import ../../src/account
import ../../src/categories
import ../../src/contracts { NewContract }
import ../../src/departments
import ../../src/naming { Named }
import ./contract_fields { ContractFields, ExtensionFields, LastDayField }
import ./layout { Shell }

view NewContractScreen() at "/contracts/new" in Shell {
  live me = await Server.account.me()

  // This isn't awaited, or the form would go if its buyer were left with no department.
  live choices = Server.categories.list()
  var draft = Draft<NewContract>.blank()

  // A blank draft gets this with its first entry. Any sooner, it would count as unsaved typing.
  var default_department: Text = @me.department?.id else ""

  fn department_id() -> Text {
    kept = @draft.department_id.text()
    if kept.is_empty() { @default_department } else { kept }
  }

  <title>"Add a contract"</title>

  // A key says which record a form is for, and the draft starts afresh if it changes. There's no
  // record yet, so it's a constant.
  <form
    class="card contract-form"
    edits={edit @draft}
    key={1}
    on.input={@draft.department_id.set(department_id())}
    on.submit={
      contract_fields.fill_blank_notice(edit @draft.details)
      id = await Server.contracts.add(form)
      router.push("/contracts/{id}")
    }
  >
    <Heading department_id={department_id()} own={@me.department}/>
    <drafts.Autosave name="new contract"/>
    if @choices?.is_empty() == true {
      <p class="alert warning">"There are no categories yet. Ask a planner to add one."</p>
    }
    <ContractFields draft={edit @draft.details} choices={@choices}>
      view last_day() { <LastDayField draft={edit @draft.details.term}/> }
      view extensions() {
        <ExtensionFields draft={edit @draft.details.term}/>
      }
    </ContractFields>
    <footer>
      <button
        type="button"
        on.click={
          form.reset()
          router.push("/contracts")
        }
      >
        "Cancel"
      </button>
      <button class="primary">"Add contract"</button>
    </footer>
  </form>
}

// Names the contract's department, and warns if that isn't the user's `own`. The id is empty if
// they had none when the form opened.
view Heading(department_id: Text, own: Named?) {
  // Like the categories, this is refused for a buyer who has no department.
  live all_departments = Server.departments.list()
  live is_own = own?.id == department_id
  live department: Named? = if @is_own {
    own
  } else {
    @all_departments?.first_where(it => it.id == department_id)
  }

  <hgroup>
    <h1>"Add a contract"</h1>
    if @department is some(department) { <p>"For {department.name}"</p> }
  </hgroup>
  if department_id.is_empty() {
    <p class="alert warning">"Only a department's buyer can add a contract."</p>
  } else if not @is_own {
    <p class="alert warning">
      "You no longer buy for {@department?.name else "this contract's department"}, so this can't be added. Cancel it to start afresh."
    </p>
  }
}
