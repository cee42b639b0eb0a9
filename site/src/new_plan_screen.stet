// The form for a new plan, which suggests the category's best month.
import router
import time { Date }
import ../../share/calendar { StartMonth }
import ../../share/spending { Terms }
import ../../src/account
import ../../src/categories
import ../../src/contracts
import ../../src/plans
import ./category_figures
import ./layout { Field, FormButtons, Shell }
import ./start_choices { start_choices }
import ./words

view NewPlanScreen(edit category: Text = "") at "/plans/new" in Shell {
  live me = await Server.account.me()
  live choices = await Server.categories.list()
  live listed = await Server.contracts.list()
  live chosen = @choices.first_where(it => it.id == @category)

  <title>"New plan"</title>

  // allow(unchecked-edit): This only adds a plan, and its name and start are just suggestions.
  <form
    class="card short-form"
    on.submit={
      id = await Server.plans.add(form)
      router.push("/plans/{id}")
    }
  >
    <h1>"Plan a joint contract"</h1>
    if @choices.is_empty() {
      <p class="alert"><a href="/categories">"Add a category first."</a></p>
    }
    <label>
      "Category"
      <select name="category_id" value={@category} on.change={@category = value} required>
        <option value="">"Choose one"</option>
        for choice in @choices { <option value={choice.id}>{choice.name}</option> }
      </select>
    </label>
    if @chosen is some(chosen) {
      <Field label="Name" name="title" value="{chosen.name} joint contract" required/>
      <StartField free={category_figures.free_in(@listed, chosen.id)} today={@me.today}/>
    }
    <FormButtons accept="Create plan" on.cancel={router.push("/")}/>
  </form>
}

view StartField(free: List<Terms>, today: Date) {
  live best = spending.best(free, today)
  live suggested = @best?.start else (calendar.month_of(today) + 12)

  <label>
    "Starting month"
    <select name="start" value="{@suggested}">
      for month in start_choices(free, today, @suggested) {
        <option value={month}>{words.month(month)}</option>
      }
    </select>
  </label>
  <p class="muted">
    if @best is some(best) {
      "{words.month(best.start)} brings together the most: {words.money(best.total)} a year."
    } else {
      "No contract could join yet. You can move the start later."
    }
  </p>
}
