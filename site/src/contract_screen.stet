// One contract, with each date on which it could end.
import calls
import icons { Icon }
import locale
import router
import time { Date }
import widgets/dialog
import ../../share/calendar
import ../../src/account
import ../../src/contracts { Entry, Listed, Marked }
import ./extend_button { ExtendButton }
import ./layout { Shell }
import ./words

view ContractScreen(id: Text) at "/contracts/{id}" in Shell {
  live me = await Server.account.me()
  live contract = await Server.contracts.one(id)
  live details = @contract.details
  live runs_up_to_plan =
    @contract.joint_start is some(start) and calendar.is_eve_of(@details.term.ends_on, start)
  live has_handed_over =
    @contract.joint_start is some(start) and @details.term.has_handed_over(start, @me.today)

  <title>{@details.title}</title>
  <header>
    <hgroup>
      <h1>{@details.title}</h1>
      <p>"{@contract.department} · {@contract.category} · {@details.supplier}"</p>
    </hgroup>
    if @contract.is_own {
      if @contract.committed_to is none { <RemoveButton contract={@contract}/> }
      <a class="button" href="/contracts/{id}/edit"><Icon name={icons.pencil}/>"Edit"</a>
    }
  </header>
  if @contract.committed_to is some(plan) {
    <p class="alert success">
      <span>
        if @has_handed_over { "Handed over to " } else { "Committed to " }
        <a href="/plans/{plan.id}">{plan.name}</a>
      </span>
    </p>
    if @contract.is_own and not @has_handed_over {
      <p class="muted">
        "To remove it, change its terms or extend it past the joint start, withdraw it from that plan first. Its notice can still be corrected."
      </p>
    }
  }
  if @details.term.has_lapsed(@me.today) and not @runs_up_to_plan {
    <p class="alert warning">
      if @details.term.ends_on < @me.today {
        "This contract has ended, so no plan counts it. If it was extended in time, its buyer can mark that below."
      } else {
        "{words.notice_was_due(@details.term.deadline(0))}, so no plan counts on its extensions. If the supplier still agrees, its buyer can mark that below."
      }
    </p>
  }
  if @contract.marked is some(marked) {
    <div class="row marked">
      <span>"Marked as extended from {locale.date(marked.ended_on)}"</span>
      if @has_handed_over {
        <span class="muted">"That can't be undone after a handover."</span>
      } else {
        <UndoButton marked={marked} title={@details.title}/>
      }
    </div>
  }
  <dl class="stats">
    <div><dt>"Yearly value"</dt><dd>{words.money(@details.yearly_value)}</dd></div>
    <div><dt>"Ends"</dt><dd>{locale.date(@details.term.ends_on)}</dd></div>
    <div><dt>"With every extension"</dt><dd>{locale.date(@details.term.latest_end())}</dd></div>
    <div><dt>"Notice"</dt><dd>{words.days(@details.term.notice_days)}</dd></div>
  </dl>
  <div class="columns">
    <section class="wide">
      <h2>"When it could end"</h2>
      <PossibleEnds
        contract={@contract}
        today={@me.today}
        may_extend={@contract.is_own and not @runs_up_to_plan}
      />
    </section>
    if @contract.is_own {
      <section>
        <h2>"Private note"</h2>
        if not @details.note.is_blank() { <p class="note">{@details.note}</p> }
        <p class="muted">"Only the buyers for {@contract.department} can read a note here."</p>
      </section>
    }
  </div>
}

view PossibleEnds(contract: Listed, today: Date, may_extend: Bool) {
  live term = contract.terms.term

  <ol class="list possible-ends">
    for count, end in @term.possible_ends() key count {
      has_lapsed = count > 0 and @term.has_lapsed(today)
      <li>
        <div>
          <strong>{locale.date(end)}</strong>
          <small>
            if count == 0 {
              "With no extension"
            } else {
              "Extended by {words.extensions(@term.extensions[..count])} · {words.deadline(@term.deadline(count - 1))}"
            }
          </small>
          if contract.committed_to is some(plan)
              and contract.joint_start is some(start)
              and calendar.is_eve_of(end, start) {
            <small class="needed">"{plan.name} needs this end"</small>
          }
        </div>
        <div class="row">
          if count == 1 and may_extend {
            <ExtendButton
              terms={contract.terms}
              title={contract.details.title}
              today={today}
              is_primary={true}
            />
          }
          if has_lapsed { <span class="badge warning">"Lapsed"</span> }
          if calendar.is_month_end(end) {
            <span class="badge" class.primary={not has_lapsed}>
              "Fits a start in {words.month(calendar.month_of(end) + 1)}"
            </span>
          } else {
            <span class="badge">"Mid-month, so it fits no start"</span>
          }
        </div>
      </li>
    }
  </ol>
}

view UndoButton(marked: Marked, title: Text) {
  live decision = calls.deciding_on(marked)

  fn undo() {
    question = "Put {title}'s last day back to {locale.date(marked.ended_on)}?"
    if await dialog.confirm(question, accept: "Put it back") {
      await Server.contracts.undo_mark(@decision.seen)
    }
  }

  <button on.click={await undo()}><Icon name={icons.undo_2}/>"Undo"</button>
}

view RemoveButton(contract: Listed) {
  live decision = calls.deciding_on(Entry { id: contract.terms.id, details: contract.details })

  fn remove() {
    if await dialog.confirm(
      "Remove {contract.details.title}?",
      accept: "Remove it",
      is_destructive: true,
    ) {
      await Server.contracts.remove(@decision.seen)
      router.replace("/contracts")
    }
  }

  <button class="ghost" on.click={await remove()}><Icon name={icons.trash_2}/>"Remove"</button>
}
