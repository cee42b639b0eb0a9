// The controls for adding, renaming and removing something that's known by its name.
import calls { Edit, Seen }
import editing { Draft }
import icons { Icon }
import widgets/dialog
import ../../src/naming { Named }
import ../../src/state { Name }
import ./layout { Field, FormButtons }

pub view NewNameForm(noun: Str, example: Str, on.add: Name) {
  fn add(name: Name) { await on.add(name) }

  <form
    class="row"
    on.submit={
      await add(form)
      form.reset()
    }
  >
    <div><input name="name" aria-label="New {noun}" placeholder="Such as {example}" required/></div>
    <button class="primary">"Add {noun}"</button>
  </form>
}

pub view NameButtons(named: Named, on.rename: Edit<Name>, on.remove: Seen<Named>) {
  live decision = calls.deciding_on(named)
  var is_renaming = false

  <button
    class="ghost icon"
    aria-label="Rename {named.name}"
    data-tip="Rename"
    on.click={@is_renaming = true}
  >
    <Icon name={icons.pencil}/>
  </button>
  <button
    class="ghost icon"
    aria-label="Remove {named.name}"
    data-tip="Remove"
    on.click={
      if await dialog.confirm("Remove {named.name}?", accept: "Remove", is_destructive: true) {
        await on.remove(@decision.seen)
      }
    }
  >
    <Icon name={icons.trash_2}/>
  </button>
  if @is_renaming {
    <RenameDialog named={named} on.rename={await on.rename(value)} on.close={@is_renaming = false}/>
  }
}

pub view RenameDialog(named: Named, on.rename: Edit<Name>, on.close) {
  var draft = Draft.of(named.name)

  <dialog.Dialog aria-label="Rename" on.close={on.close()}>
    <form
      edits={edit @draft}
      key={named.id}
      on.submit={
        await on.rename(form)
        await on.close()
      }
    >
      <h2>"Rename {named.name}"</h2>
      <Field label="Name" value={edit @draft} required autofocus/>
      <FormButtons accept="Save" on.cancel={on.close()}/>
    </form>
  </dialog.Dialog>
}
