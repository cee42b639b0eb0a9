// What scenes read from the screens, and the steps that they often take on them.
import test_tabs { BrowserTab, css }
import server/scenarios { checkpoint }
import ../share/calendar { date }
import ../share/term { Term }
import ./users { mailed_code }

// ## Reading

// Returns the large figures at the top of a plan's or a contract's screen.
pub fn stats(tab: BrowserTab) -> List<Text> { tab.texts(css(".stats dt + dd")) }

pub fn best_month(tab: BrowserTab) -> List<Text> { tab.texts(css(".stats > :nth-child(4) dd")) }

// Returns what a plan's screen says that the month being tried would bring.
pub fn amount_tried(tab: BrowserTab) -> Text {
  [amount] = tab.texts(css(".outcome strong")) else panic("there isn't just one amount")
  amount
}

pub fn own_badges(tab: BrowserTab) -> List<Text> { tab.texts(css(".own-contracts .badge")) }

pub fn column(tab: BrowserTab, label: Str) -> List<Text> {
  labels = tab.texts(css("thead th"))
  at = labels.find(Text(label)) else panic("there's no such column")
  tab.texts(css("tbody td")).chunks(labels.size).map(row => copy row[at])
}

// Returns the status and details of Copier paper, whose value puts it first in a plan's table.
pub fn copier_row(tab: BrowserTab) -> List<Text> {
  [copy column(tab, "Status")[0], copy column(tab, "Details")[0]]
}

// Returns the number beside Due in the menu, or nothing if that's hidden.
pub fn due_count(tab: BrowserTab) -> List<Text> { tab.texts(css("nav .badge")) }

// ## Inviting

// Invites a buyer from People, and returns the code in the link that's mailed to them.
pub fn invite_by_form(tab: BrowserTab, name: Str, department: Str) -> Text {
  since = checkpoint()
  tab.click("Invite someone")
  tab.type("Their name", name)
  tab.type("Their email", "{name.lower_ascii()}@example.com")
  tab.type("Their department", department)
  tab.click("Invite")
  mailed_code(name, since)
}

// ## Marking

pub const mark_button = "Mark as extended: Copier paper"

pub fn press_mark(tab: BrowserTab) {
  tab.click(mark_button)
  tab.click("Yes, it's extended")
}

// ## A contract's form

pub const last_day_field = "Last day, as it stands"
pub const notice_field = "Notice of each extension, in days"
pub const note_field = "Private note"
pub const value_field = "Yearly value, in dollars"

// Fills in each field that a new contract needs.
pub fn enter_contract(
  tab: BrowserTab,
  name: Str = "Copier paper",
  yearly_value: Str = "400000",
  last_day: Str = "2027-06-30",
) {
  tab.type("Name", name)
  tab.type("Supplier", "Northmill")
  tab.type("Category", "Paper")
  tab.type(value_field, yearly_value)
  tab.type(last_day_field, last_day)
}

// Enters the last day and the extensions, and leaves the notice alone.
pub fn enter_dates(tab: BrowserTab, entered: Term) {
  tab.type(last_day_field, "{entered.ends_on}")
  while tab.count(css(".extension")) > entered.extensions.size { tab.click("Remove the last") }
  while tab.count(css(".extension")) < entered.extensions.size { tab.click("Add an extension") }
  for i, months in entered.extensions { tab.type("Extension {i + 1}, in months", "{months}") }
}

// Returns the last day and the extensions that the fields show.
pub fn shown_dates(tab: BrowserTab) -> Term {
  Term {
    ends_on: date(tab.value(last_day_field)),
    extensions: List.filled_by(
      tab.count(css(".extension")),
      i => tab.value("Extension {i + 1}, in months").to_int() else panic("that's a number"),
    ),
  }
}
