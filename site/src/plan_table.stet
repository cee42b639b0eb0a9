// A table of who could join a plan if it started in a given month.
import fields
import locale
import time { Date }
import extra/data_table { DataTable }
import ../../share/calendar { Month }
import ../../share/candidates { Candidate }
import ../../src/plans { ShownPlan }
import ./figures
import ./verdicts
import ./words

data FitRow {
  id: Text,
  department: Text,
  title: Text,
  yearly_value: Int,
  shown_value: Text,  // The search reads only a row's fields, and not what its cells draw.
  ends_on: Date,
  status: Text,
  reason: Text,
  deadline: Date?,
}

FitRow is fields.Fields

fn row_for(plan: ShownPlan, candidate: Candidate, start: Month) -> FitRow {
  verdict = verdicts.verdict(plan, candidate, start)
  FitRow {
    id: candidate.terms.id,
    department: candidate.department,
    title: candidate.title,
    yearly_value: candidate.terms.yearly_value,
    shown_value: words.money(candidate.terms.yearly_value),
    ends_on: candidate.terms.term.ends_on,
    status: verdicts.label(verdict),
    reason: verdicts.reason(verdict, candidate.terms.term, start, plan.today),
    deadline: figures.deadline(plan, candidate, start),
  }
}

pub view PlanTable(plan: ShownPlan, start: Month) {
  live columns = [
    data_table.column("department", "Department", filter: true, cell_class: "wrap"),
    data_table.column("title", "Contract", cell_class: "wrap"),
    data_table.column("yearly_value", "Yearly value", also_shows: ["shown_value"]),
    data_table.column("ends_on", "Ends"),
    data_table.column("status", "Status", filter: true),
    data_table.column("reason", "Details", sortable: false, cell_class: "wrap"),
    data_table.column("deadline", "Deadline"),
  ]
  live rows = plan.candidates.map(it => row_for(plan, it, start))
  live table = data_table.table(@rows, row => row.id, @columns, default_sort: "-yearly_value")

  <DataTable table={@table} label="Who could join">
    view cell(row, field) {
      match field {
        "title" => <a href="/contracts/{row.id}">{row.title}</a>
        "yearly_value" => "{row.shown_value}"
        "ends_on" => "{locale.date(row.ends_on)}"
        "deadline" => if row.deadline is some(day) { "{locale.date(day)}" }
        else => "{@table.cell_text(row, field)}"
      }
    }
  </DataTable>
}
