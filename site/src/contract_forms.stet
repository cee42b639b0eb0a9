// The screens on which a buyer enters or edits a contract.
import calls { Edit }
import drafts
import editing { Draft }
import icons { Icon }
import locale
import router
import ../../share/term { Term }
import ../../src/account
import ../../src/categories
import ../../src/contracts { Details, NewContract }
import ../../src/departments { Named }
import ./layout { Field, FormButtons, Shell }

view NewContractScreen() at "/contracts/new" in Shell {
  live me = await Server.account.me()

  // These aren't awaited, or the form would go if its buyer were left with no department.
  live choices = Server.categories.list()
  live all_departments = Server.departments.list()

  // The first entry puts the department in the draft, so it comes back wherever the typing does.
  var draft = Draft<NewContract>.blank()
  var opened_for: Text = @me.department?.id else ""
  live begun_for: Text = if @draft.department_id.text().is_empty() {
    @opened_for
  } else {
    @draft.department_id.text()
  }

  live is_own = @me.department?.id == @begun_for
  live department: Named? = if @is_own {
    @me.department
  } else {
    @all_departments?.first_where(it => it.id == @begun_for)
  }

  <title>"Add a contract"</title>
  <form
    class="card contract-form"
    edits={edit @draft}
    key={1}
    on.input={@draft.department_id.set(@begun_for)}
    on.submit={
      fill_blank_notice(edit @draft.details)
      id = await Server.contracts.add(form)
      router.push("/contracts/{id}")
    }
  >
    <hgroup>
      <h1>"Add a contract"</h1>
      if @department is some(department) { <p>"For {department.name}"</p> }
    </hgroup>
    if @begun_for.is_empty() {
      <p class="alert warning">"Only a department's buyer can add a contract."</p>
    } else if not @is_own {
      <p class="alert warning">
        "You no longer buy for {@department?.name else "this contract's department"}, so this can't be added. Cancel it to start afresh."
      </p>
    }
    <drafts.Autosave name="new contract"/>
    if @choices?.is_empty() == true {
      <p class="alert warning">"There are no categories yet. Ask a planner to add one."</p>
    }
    <ContractFields draft={edit @draft.details} choices={@choices}/>
    <footer>
      <button
        type="button"
        on.click={
          form.reset()
          router.push("/contracts")
        }
      >
        "Cancel"
      </button>
      <button class="primary">"Add contract"</button>
    </footer>
  </form>
}

view EditContractScreen(id: Text) at "/contracts/{id}/edit" in Shell {
  live choices = await Server.categories.list()
  live contract = await Server.contracts.one(id)
  live saved_dates = Term { ..@contract.details.term, notice_days: 0 }
  var draft = Draft.of(@contract.details)
  var untouched_dates = @saved_dates  // what the draft has, unless others have been typed
  var replacements = 0
  var has_lost_typing = false
  var must_stop = false

  // The form would merge someone else's last day with these extensions, or the reverse. But the
  // extensions are counted from that day, so their change replaces both.
  task follow_saved_dates {
    restart on @saved_dates

    typed = typed_dates(@draft.term)
    if typed == @saved_dates { return }
    if typed != @untouched_dates {
      @has_lost_typing = true
      @must_stop = true
    }

    @draft.term.ends_on.set(@saved_dates.ends_on)
    @draft.term.extensions.set(@saved_dates.extensions)
    @untouched_dates = @saved_dates
    @replacements += 1
  }

  // The form stops a Save by itself after a colleague's change, but not if that has been undone.
  fn save(is_stopped: Bool, change: Edit<Details>) {
    if is_stopped {
      fail calls.invalid("That wasn't saved. Check the dates, and save again.")
    }

    await Server.contracts.update(id, change) catch refusal {
      // If their change came with this refusal, then this is the one stop that it needs.
      await next_draw()
      @must_stop = false
      fail refusal
    }

    router.push("/contracts/{id}")
  }

  <title>"Edit {@contract.details.title}"</title>
  <form
    class="card contract-form"
    edits={edit @draft}
    key={id}
    on.submit={
      fill_blank_notice(edit @draft)
      is_stopped = @must_stop
      @must_stop = false
      await save(is_stopped, form)
    }
  >
    <h1>"Edit contract"</h1>
    <ContractFields
      draft={edit @draft}
      choices={@choices}
      replacements={@replacements}
      has_lost_typing={@has_lost_typing}
    />
    <FormButtons accept="Save" on.cancel={router.push("/contracts/{id}")}/>
  </form>
}

// Blank means 0, though a form would refuse a number that's left blank.
fn fill_blank_notice(edit draft: Draft<Details>) {
  if draft.term.notice_days.text().is_blank() { draft.term.notice_days.set(0) }
}

// `replacements` counts the times that the dates have given way to a colleague's. Their fields are
// then drawn afresh, since one that has the cursor would go on showing what was typed.
view ContractFields(
  edit draft: Draft<Details>,
  choices: List<Named>?,
  replacements: Int = 0,
  has_lost_typing: Bool = false,
) {
  <Field label="Name" value={edit @draft.title} required/>
  <div class="field-pairs">
    <Field label="Supplier" value={edit @draft.supplier} required/>
    <div>
      <label>
        "Category"
        <select value={edit @draft.category_id} required>
          <option value="">"Choose one"</option>
          if choices is some(listed) {
            for category in listed { <option value={category.id}>{category.name}</option> }
          } else if not @draft.category_id.text().is_empty() {
            <option value={@draft.category_id.text()}>"As chosen earlier"</option>
          }
        </select>
      </label>
    </div>
    <Field
      label="Yearly value, in dollars"
      value={edit @draft.yearly_value}
      inputmode="numeric"
      required
    />
    <Field
      key={replacements}
      label="Last day, as it stands"
      type="date"
      value={edit @draft.term.ends_on}
      required
    />
  </div>
  if has_lost_typing {
    <p class="alert warning" role="alert">
      "The dates changed while you were editing, so the saved ones have replaced those that you typed."
    </p>
  }
  <ExtensionFields key={replacements} draft={edit @draft.term}/>
  <Field
    label="Notice of each extension, in days"
    value={edit @draft.term.notice_days}
    inputmode="numeric"
    placeholder="0"
  />
  <div>
    <label>
      "Private note"
      <textarea
        value={edit @draft.note}
        placeholder="Only your department's buyers can read this."
      ></textarea>
    </label>
  </div>
}

// This leaves out the notice, which may be blank.
fn typed_dates(draft: Draft<Term>) -> Term? {
  Term { ends_on: try draft.ends_on.value(), extensions: try draft.extensions.value() }
}

view ExtensionFields(edit draft: Draft<Term>) {
  live ends = typed_dates(@draft)?.possible_ends() else []

  <fieldset>
    <legend>"Optional extensions still to come, in order"</legend>
    for i, _ in @draft.extensions key i {
      <div class="row extension">
        <span class="badge">"{i + 1}"</span>
        <div class="input">
          <input
            aria-label="Extension {i + 1}, in months"
            inputmode="numeric"
            value={edit @draft.extensions[i]}
            required
          />
          <span>"months"</span>
        </div>
        if @ends.get(i + 1) is some(end) { <output class="muted">"to {locale.date(end)}"</output> }
      </div>
    }
    <div class="row">
      <button
        type="button"
        class="small"
        disabled={@draft.extensions.size >= term.max_extensions}
        on.click={@draft.extensions.add().set(12)}
      >
        <Icon name={icons.plus}/>"Add an extension"
      </button>
      if not @draft.extensions.is_empty() {
        <button type="button" class="ghost small" on.click={_ = @draft.extensions.pop()}>
          "Remove the last"
        </button>
      }
    </div>
  </fieldset>
}
