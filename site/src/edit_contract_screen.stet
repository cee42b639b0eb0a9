// The form for editing a contract.
//
// Left to itself, a form would merge a colleague's last day with this buyer's extensions, or the
// reverse. But the extensions are counted from that day, so a colleague's change replaces both.
import calls { Edit }
import editing { Draft }
import router
import ../../share/term { EndDate, Extensions, Term }
import ../../src/categories
import ../../src/contracts { Details }
import ./contract_fields { ContractFields, ExtensionFields, LastDayField }
import ./layout { FormButtons, Shell }

view EditContractScreen(id: Text) at "/contracts/{id}/edit" in Shell {
  live choices = await Server.categories.list()
  live contract = await Server.contracts.one(id)
  live saved_dates = dates_of(@contract.details.term)
  var draft = Draft.of(@contract.details)
  var replacements = Replacements { untouched: @saved_dates }

  task follow_saved_dates {
    restart on @saved_dates

    shown = dates_in(@draft.term)
    if shown == @saved_dates { return }
    @replacements.record(shown, @saved_dates)
    @draft.term.ends_on.set(@saved_dates.ends_on)
    @draft.term.extensions.set(@saved_dates.extensions)
  }

  fn save(is_stopped: Bool, change: Edit<Details>) {
    if is_stopped {
      fail calls.invalid("That wasn't saved. Check the dates, and save again.")
    }

    await Server.contracts.update(id, change) catch refusal {
      // If their change came with this refusal, then this is the one stop that it needs.
      await next_draw()
      _ = @replacements.use_stop()
      fail refusal
    }

    router.push("/contracts/{id}")
  }

  <title>"Edit {@contract.details.title}"</title>
  <form
    class="card contract-form"
    edits={edit @draft}
    key={id}
    on.submit={
      contract_fields.fill_blank_notice(edit @draft)

      // This comes first, since reading `form` may stop the Save by itself, and one stop is enough.
      is_stopped = @replacements.use_stop()
      await save(is_stopped, form)
    }
  >
    <h1>"Edit contract"</h1>

    // The keys have the dates' fields drawn afresh, since one that has the cursor would go on
    // showing what was typed.
    <ContractFields draft={edit @draft} choices={@choices}>
      view last_day() {
        <LastDayField key={@replacements.count} draft={edit @draft.term}/>
      }
      view extensions() {
        if @replacements.typing is not :intact {
          <p class="alert warning" role="alert">
            "The dates changed while you were editing, so the saved ones have replaced those that you typed."
          </p>
        }
        <ExtensionFields key={@replacements.count} draft={edit @draft.term}/>
      }
    </ContractFields>
    <FormButtons accept="Save" on.cancel={router.push("/contracts/{id}")}/>
  </form>
}

data Dates { ends_on: EndDate, extensions: Extensions }

fn dates_of(saved: Term) -> Dates {
  Dates { ends_on: saved.ends_on, extensions: saved.extensions }
}

// Returns none if one of their fields is blank or doesn't fit.
fn dates_in(draft: Draft<Term>) -> Dates? {
  Dates { ends_on: try draft.ends_on.value(), extensions: try draft.extensions.value() }
}

// What has become of any dates that the buyer typed. Losing them stops one Save, even if the
// colleague's change has since been undone, when the form wouldn't stop it by itself.
type Typing = intact | lost | lost_and_stopped

// The times that the form's dates have given way to a colleague's.
data Replacements {
  untouched: Dates,  // what the form shows, unless the buyer has typed others
  count: Int = 0,
  typing: Typing = :intact,
}

fn Replacements.record(edit self, shown: Dates?, saved: Dates) {
  if shown != @untouched { @typing = :lost }
  @untouched = saved
  @count += 1
}

// Returns whether a Save has to be stopped, and takes it that one then is.
fn Replacements.use_stop(edit self) -> Bool {
  if @typing is not :lost { return false }
  @typing = :lost_and_stopped
  true
}
