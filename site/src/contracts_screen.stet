// The table of contracts. A buyer starts with their own department's.
import fields
import icons { Icon }
import locale
import time { Date }
import extra/data_table { DataTable }
import ../../src/account
import ../../src/contracts { Listed }
import ./layout { Shell }
import ./words

// The search reads only these fields, so each `shown` one has what its cell draws.
data ContractRow {
  id: Text,
  title: Text,
  supplier: Text,
  department: Text,
  category: Text,
  yearly_value: Int,
  shown_value: Text,
  ends_on: Date,
  shown_as_ended: Text?,
  extensions: Text,
  latest_end: Date,
}

ContractRow is fields.Fields

fn row_for(contract: Listed, today: Date) -> ContractRow {
  details = contract.details
  ContractRow {
    id: contract.terms.id,
    title: details.title,
    supplier: details.supplier,
    department: contract.department,
    category: contract.category,
    yearly_value: details.yearly_value,
    shown_value: words.money(details.yearly_value),
    ends_on: details.term.ends_on,
    shown_as_ended: if details.term.ends_on < today {
      "Ended {locale.date(details.term.ends_on)}"
    } else {
      none
    },
    extensions: words.extensions(details.term.extensions),
    latest_end: details.term.latest_end(),
  }
}

view ContractsScreen(edit all: Bool = false) at "/contracts" in Shell {
  live me = await Server.account.me()
  live listed = await Server.contracts.list()
  live shown = @listed.filter(it => it.is_own or @all or @me.department is none)

  <title>"Contracts"</title>
  <header>
    <hgroup>
      <h1>"Contracts"</h1><p>"When each agreement ends, and how far it could be extended."</p>
    </hgroup>
    if @me.department is some(department) {
      <div class="segmented" role="group" aria-label="Whose contracts">
        <button aria-pressed={not @all} on.click={@all = false}>{department.name}</button>
        <button aria-pressed={@all} on.click={@all = true}>"All departments"</button>
      </div>
      <a class="button primary" href="/contracts/new"><Icon name={icons.plus}/>"Add a contract"</a>
    }
  </header>
  <ContractTable rows={@shown.map(it => row_for(it, @me.today))}/>
}

view ContractTable(rows: List<ContractRow>) {
  live columns = [
    data_table.column("title", "Contract", cell_class: "wrap", also_shows: ["supplier"]),
    data_table.column("department", "Department", filter: true, cell_class: "wrap"),
    data_table.column("category", "Category", filter: true, cell_class: "wrap"),
    data_table.column("yearly_value", "Yearly value", also_shows: ["shown_value"]),
    data_table.column("ends_on", "Ends", also_shows: ["shown_as_ended"]),
    data_table.column("extensions", "Extensions", sortable: false, cell_class: "wrap"),
    data_table.column("latest_end", "Latest end"),
  ]
  live table = data_table.table(rows, row => row.id, @columns, default_sort: "ends_on")

  <DataTable table={@table} label="Contracts" empty="No contracts have been entered yet.">
    view cell(row, field) {
      match field {
        "title" => {
          <div class="two-lines">
            <a class="row-link" href="/contracts/{row.id}">{row.title}</a>
            <small>{row.supplier}</small>
          </div>
        }
        "yearly_value" => "{row.shown_value}"
        "ends_on" if row.shown_as_ended is some(ended) => <span class="badge warning">{ended}</span>
        "ends_on" => "{locale.date(row.ends_on)}"
        "latest_end" => "{locale.date(row.latest_end)}"
        else => "{@table.cell_text(row, field)}"
      }
    }
  </DataTable>
}
