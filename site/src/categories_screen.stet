// What the departments buy, and what a new plan for each thing could bring together.
import fields
import time { Date }
import extra/data_table
import ../../share/calendar { Month }
import ../../share/spending
import ../../src/account
import ../../src/categories
import ../../src/contracts { Listed }
import ../../src/naming { Named }
import ./category_figures
import ./layout { Shell }
import ./name_controls { NameButtons, NewNameForm }
import ./words

data CategoryRow { category: Named, count: Int, spent: Int, best_start: Month?, best_total: Int }

CategoryRow is fields.Fields

fn row_for(category: Named, listed: [Listed], today: Date) -> CategoryRow {
  best = spending.best(category_figures.free_in(listed, category.id), today)
  CategoryRow {
    category,
    count: listed.count(it => it.details.category_id == category.id),
    spent: category_figures.spent_in(listed, category.id, today),
    best_start: best?.start,
    best_total: best?.total else 0,
  }
}

view CategoriesScreen() at "/categories" in Shell {
  live me = await Server.account.me()
  live all_categories = await Server.categories.list()
  live listed = await Server.contracts.list()

  <title>"Categories"</title>
  <header>
    <hgroup>
      <h1>"Categories"</h1>
      <p>"What the departments buy, and what a new plan could bring together."</p>
    </hgroup>
    if @me.may_plan {
      <NewNameForm noun="category" example="Paper" on.add={_ = await Server.categories.add(value)}/>
    }
  </header>
  <CategoryTable
    rows={@all_categories.map(it => row_for(it, @listed, @me.today))}
    may_plan={@me.may_plan}
  />
}

// A table that isn't paged cuts a cell short to fit its column. This has room for a quadrillion.
const amount_width = 190

view CategoryTable(rows: List<CategoryRow>, may_plan: Bool) {
  live columns = [
    data_table.column("category.name", "Category", cell_class: "wrap"),
    data_table.column("count", "Contracts"),
    data_table.column("spent", "Spent a year", width: amount_width),
    data_table.column("best_start", "Best month for a new plan"),
    data_table.column("best_total", "Free to join then", width: amount_width),
    data_table.actions_column("Actions", width: 170),
  ]
  live table = data_table.table(rows, row => row.category.id, @columns, is_paged: false)

  <data_table.Table
    table={@table}
    label="Categories"
    empty="Add a category, so that buyers can enter their contracts."
  >
    view cell(row, field) {
      match field {
        "category.name" => <strong>{row.category.name}</strong>
        "count" => "{row.count}"
        "spent" => "{words.money(row.spent)}"
        "best_start" => if row.best_start is some(start) { {words.month(start)} } else { "None" }
        "best_total" => "{words.money(row.best_total)}"
        else => if may_plan { <CategoryButtons category={row.category}/> }
      }
    }
  </data_table.Table>
}

view CategoryButtons(category: Named) {
  <div class="row row-buttons">
    <a
      class="button small"
      href="/plans/new?category={category.id}"
      aria-label="Plan {category.name}"
    >
      "Plan"
    </a>
    <NameButtons
      named={category}
      on.rename={_ = await Server.categories.rename(category.id, value)}
      on.remove={await Server.categories.remove(value)}
    />
  </div>
}
