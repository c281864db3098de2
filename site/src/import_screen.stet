// Adding and updating many stores at once, from a spreadsheet.
import calls { Seen }
import locale
import router
import widgets/toasts
import ../../share/chain
import ../../src/details
import ../../src/importing { ImportPlan }
import ../../src/spreadsheet { StoreChange }
import ./layout { BackLink, Shell }
import ./store_effects { ReuseWarning }

view ImportScreen() at "/stores/import" in Shell {
  live kept = await Server.details.list()
  live headings = chain.detail_names(@kept).join(", ")
  var text = ""

  // The text that was last checked, and what it would do.
  var checked: (Text, ImportPlan)? = none

  <title>"Import stores"</title>
  <BackLink href="/stores">"Stores"</BackLink>
  <hgroup>
    <h1>"Import stores"</h1>
    <p>"A new number adds a store, and one that you already have updates it."</p>
  </hgroup>
  <form
    class="card store-form"
    on.submit={
      rows = copy @text
      @checked = none
      @checked = (copy rows, await Server.importing.preview(rows))
    }
  >
    <label>
      "Rows"
      <textarea
        class="pasted-rows"
        aria-label="Rows"
        placeholder={@headings}
        value={edit @text}
        required
      ></textarea>
      <small>
        "Paste from a spreadsheet, headings first. They can be any of these: {@headings}."
      </small>
    </label>
    <footer><button>"Check the rows"</button></footer>
  </form>
  if @checked is some((rows, plan)) and rows == @text { <Plan rows={rows} plan={plan}/> }
}

view Plan(rows: Text, plan: ImportPlan) {
  live count = plan.changes.size.with_noun("store", "stores")

  if plan.changes.is_empty() {
    <p class="alert store-form">"The stores already have these details."</p>
    return
  }
  <div class="card stack store-form import-plan">
    <h2>"What will change"</h2>
    <ul class="list">
      for change in plan.changes key change.after.number {
        <li><div>"{change.after.label()} " <small>{describe(change)}</small></div></li>
      }
    </ul>
    <ReuseWarning numbers={plan.reused}/>
    if not plan.memos.is_empty() {
      <p class="alert warning">
        "Some of these stores will be sent new wording of "
        "{locale.list(plan.memos.map(title => "“{title}”"))}."
      </p>
    }
    // allow(unchecked-edit): the plan was fetched once, so no refresh can have changed it.
    <button
      class="primary"
      on.click={
        await Server.importing.apply(rows, Seen.of(plan))
        toasts.show("Saved {@count}.", kind: :success)
        router.push("/stores")
      }
    >
      "Save {@count}"
    </button>
  </div>
}

fn describe(change: StoreChange) -> Text {
  StoreChange { before, after } = change
  saved = before else {
    known = after.facts.filter(fact => not fact.value.is_empty())
    return "New store. {known.map(fact => "{fact.detail}: {fact.value}").join(", ")}"
  }

  var differences = List<Text>()
  for name in [Text(chain.store_name)][..] + after.facts.map(fact => Text(fact.detail)) {
    (was, now) = (saved.value(name), after.value(name))
    if was != now {
      differences.push("{name}: {was else "not set"} → {now else "not set"}")
    }
  }

  differences.join(", ")
}
