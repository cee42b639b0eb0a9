// The months to offer as a start, for a new plan or for one that's being tried.
import time { Date }
import ../../share/calendar { Month }
import ../../share/spending { Terms }

// Returns the next five years' months, any later one that a contract fits, and `chosen`.
pub fn start_choices(contracts: [Terms], today: Date, chosen: Month) -> List<Month> {
  next = calendar.month_of(today) + 1
  var months = Set<Month>()
  for month in next..next + 60 { months.add(month) }
  for contract in contracts {
    for month in contract.term.starts() {
      if month >= next { months.add(month) }
    }
  }

  months.add(chosen)
  months.into_list().sorted()
}
