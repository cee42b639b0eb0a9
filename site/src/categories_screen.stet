// The planner's list of what the departments buy.
import extra/data_table
import ../../src/account
import ../../src/categories
import ./layout { Shell }
import ./name_controls { NameButtons, NewNameForm }

view CategoriesScreen() at "/categories" in Shell {
  live me = await Server.account.me()
  live listed = await Server.categories.list()
  live columns = [
    data_table.column("name", "Category"),
    data_table.actions_column("Actions", width: 104),
  ]
  live table = data_table.table(@listed, category => category.id, @columns, is_paged: false)

  <title>"Categories"</title>
  <header>
    <hgroup>
      <h1>"Categories"</h1><p>"What the departments buy, and what could be bought together."</p>
    </hgroup>
    if @me.may_plan {
      <NewNameForm noun="category" example="Paper" on.add={_ = await Server.categories.add(value)}/>
    }
  </header>
  <data_table.Table
    table={@table}
    label="Categories"
    empty="Add a category, so that buyers can enter their contracts."
  >
    view cell(category, field) {
      match field {
        "name" => <strong>{category.name}</strong>
        else => if @me.may_plan {
          <NameButtons
            named={category}
            on.rename={_ = await Server.categories.rename(category.id, value)}
            on.remove={await Server.categories.remove(value)}
          />
        }
      }
    }
  </data_table.Table>
}
