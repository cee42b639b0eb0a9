// The extensions that plans are waiting for, with the earliest deadline first.
import locale
import time { Date }
import extra/data_table { DataTable }
import ../../src/account
import ../../src/due { Due, Row }
import ./contract_screen { ExtendButton }
import ./layout { Shell }
import ./words

view DueScreen() at "/due" in Shell {
  live me = await Server.account.me()
  live found = await Server.due.list()

  <title>"Due"</title>
  <header>
    <hgroup>
      <h1>"Due"</h1><p>"The extensions that plans need, and when suppliers need notice of them."</p>
    </hgroup>
  </header>
  if @found.rows.is_empty() {
    <p class="empty">"Nothing is due."</p>
  } else {
    <DueTable found={@found} is_buyer={@me.department is not none}/>
  }
}

view DueTable(found: Due, is_buyer: Bool) {
  live buttons: List<data_table.Column> = if is_buyer {
    [data_table.actions_column("Actions", width: 160)]
  } else {
    []
  }

  live columns = [
    data_table.column("title", "Contract", cell_class: "wrap", also_shows: ["department"]),
    data_table.column("deadline", "Deadline"),
    data_table.column("extension", "Extension", has_data: false),
    data_table.column("plans", "Plans", cell_class: "wrap", has_data: false),
  ] + @buttons
  live table = data_table.table(found.rows, row => row.terms.id, @columns)

  <DataTable table={@table} label="Extensions that are due">
    view cell(row, field) {
      match field {
        "title" => {
          <div class="two-lines">
            <a href="/contracts/{row.terms.id}">{row.title}</a>
            <small>
              "{row.department} · "
              <span class="amount">{words.money(row.terms.yearly_value)}</span>
              " a year"
            </small>
          </div>
        }
        "deadline" => <Deadline day={row.deadline} today={found.today}/>
        "extension" => <span class="length">
          {words.extensions(row.terms.term.extensions[..1])}
        </span>
        "plans" => {
          <div class="two-lines">
            for plan in row.plans { <a href="/plans/{plan.id}">{plan.name}</a> }
            <small>
              if row.is_committed { "Committed" } else { "Not committed" }
            </small>
          </div>
        }
        else => <ExtendButton terms={row.terms} title={row.title} today={found.today}/>
      }
    }
  </DataTable>
}

view Deadline(day: Date, today: Date) {
  <div class="two-lines">
    <span class="day">{locale.date(day)}</span>
    <small>
      <span class.danger={day < today}>{words.days_left(time.days_between(today, day))}</span>
    </small>
  </div>
}
