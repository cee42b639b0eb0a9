// The extensions that plans are waiting for, with the earliest deadline first.
import fields
import locale
import time { Date }
import extra/data_table { DataTable }
import ../../src/account
import ../../src/due { Due, Row }
import ./extend_button { ExtendButton }
import ./layout { Shell }
import ./words

// The search reads only a row's fields, so these have the words that its cells draw.
data DueRow {
  due: Row,
  worth: Text,
  days_left: Text,
  extension: Text,
  plans: Text,
  commitment: Text,
}

DueRow is fields.Fields

fn row_for(due: Row, today: Date) -> DueRow {
  DueRow {
    due,
    worth: "{words.money(due.terms.yearly_value)} a year",
    days_left: words.days_left(time.days_between(today, due.deadline)),
    extension: words.extensions(due.terms.term.extensions[..1]),
    plans: due.plans.map(it => copy it.name).join(" "),
    commitment: if due.is_committed { "Committed" } else { "Not committed" },
  }
}

view DueScreen() at "/due" in Shell {
  live me = await Server.account.me()
  live found = await Server.due.list()

  <title>"Due"</title>
  <header>
    <hgroup>
      <h1>"Due"</h1><p>"The extensions that plans need, and when suppliers need notice of them."</p>
    </hgroup>
  </header>
  if @found.rows.is_empty() {
    <p class="empty">"Nothing is due."</p>
  } else {
    <DueTable found={@found} is_buyer={@me.department is not none}/>
  }
}

view DueTable(found: Due, is_buyer: Bool) {
  live buttons: List<data_table.Column> = if is_buyer {
    [data_table.actions_column("Actions", width: 160)]
  } else {
    []
  }

  live columns = [
    data_table.column("due.title", "Contract", cell_class: "wrap", also_shows: [
      "due.department", "due.terms.yearly_value", "worth",
    ]),
    data_table.column("due.deadline", "Deadline", also_shows: ["days_left"]),
    data_table.column("extension", "Extension", sortable: false),
    data_table.column("plans", "Plans", sortable: false, cell_class: "wrap", also_shows: [
      "commitment",
    ]),
  ] + @buttons
  live rows = found.rows.map(it => row_for(it, found.today))
  live table = data_table.table(@rows, row => row.due.terms.id, @columns)

  <DataTable table={@table} label="Extensions that are due">
    view cell(row, field) {
      match field {
        "due.title" => {
          <div class="two-lines">
            <a href="/contracts/{row.due.terms.id}">{row.due.title}</a>
            <small>"{row.due.department} · " <span class="amount">{row.worth}</span></small>
          </div>
        }
        "due.deadline" => {
          <div class="two-lines">
            <span class="day">{locale.date(row.due.deadline)}</span>
            <small>
              <span class.danger={row.due.deadline < found.today}>{row.days_left}</span>
            </small>
          </div>
        }
        "extension" => <span class="length">{row.extension}</span>
        "plans" => {
          <div class="two-lines">
            for plan in row.due.plans { <a href="/plans/{plan.id}">{plan.name}</a> }
            <small>{row.commitment}</small>
          </div>
        }
        else => <ExtendButton terms={row.due.terms} title={row.due.title} today={found.today}/>
      }
    }
  </DataTable>
}
