// The fields of a contract, which the forms for adding and editing one both have.
import editing { Draft }
import icons { Icon }
import locale
import time { Date }
import ../../share/term { Term }
import ../../src/contracts { Details }
import ../../src/naming { Named }
import ./layout { Field }

// `choices` is none if the categories can't be had. Each form draws the dates itself, with
// LastDayField and ExtensionFields.
pub view ContractFields(
  edit draft: Draft<Details>,
  choices: List<Named>?,
  last_day: view(),
  extensions: view(),
) {
  <Field label="Name" value={edit @draft.title} required/>
  <div class="field-pairs">
    <Field label="Supplier" value={edit @draft.supplier} required/>
    <div>
      <label>
        "Category"
        <select value={edit @draft.category_id} required>
          <option value="">"Choose one"</option>
          if choices is some(listed) {
            for category in listed { <option value={category.id}>{category.name}</option> }
          } else if not @draft.category_id.text().is_empty() {
            <option value={@draft.category_id.text()}>"As chosen earlier"</option>
          }
        </select>
      </label>
    </div>
    <Field
      label="Yearly value, in dollars"
      value={edit @draft.yearly_value}
      inputmode="numeric"
      required
    />
    last_day()
  </div>
  extensions()
  <Field
    label="Notice of each extension, in days"
    value={edit @draft.term.notice_days}
    inputmode="numeric"
    placeholder="0"
  />
  <div>
    <label>
      "Private note"
      <textarea
        value={edit @draft.note}
        placeholder="Only your department's buyers can read this."
      ></textarea>
    </label>
  </div>
}

pub view LastDayField(edit draft: Draft<Term>) {
  <Field label="Last day, as it stands" type="date" value={edit @draft.ends_on} required/>
}

pub view ExtensionFields(edit draft: Draft<Term>) {
  live ends = typed_ends(@draft) else []

  <fieldset>
    <legend>"Optional extensions still to come, in order"</legend>
    for i, _ in @draft.extensions key i {
      <div class="row extension">
        <span class="badge">"{i + 1}"</span>
        <div class="input">
          <input
            aria-label="Extension {i + 1}, in months"
            inputmode="numeric"
            value={edit @draft.extensions[i]}
            required
          />
          <span>"months"</span>
        </div>
        if @ends.get(i + 1) is some(end) { <output class="muted">"to {locale.date(end)}"</output> }
      </div>
    }
    <div class="row">
      <button
        type="button"
        class="small"
        disabled={@draft.extensions.size >= term.max_extensions}
        on.click={@draft.extensions.add().set(12)}
      >
        <Icon name={icons.plus}/>"Add an extension"
      </button>
      if not @draft.extensions.is_empty() {
        <button type="button" class="ghost small" on.click={_ = @draft.extensions.pop()}>
          "Remove the last"
        </button>
      }
    </div>
  </fieldset>
}

// The ends don't depend on the notice, so they're shown even while that's blank.
fn typed_ends(draft: Draft<Term>) -> List<Date>? {
  Term {
    ends_on: try draft.ends_on.value(),
    extensions: try draft.extensions.value(),
  }.possible_ends()
}

// Blank means 0, though a form would refuse a number that's left blank.
pub fn fill_blank_notice(edit draft: Draft<Details>) {
  if draft.term.notice_days.text().is_blank() { draft.term.notice_days.set(0) }
}
