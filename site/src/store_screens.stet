// Adding a store, and editing or removing one.
import calls
import editing { Draft }
import router
import widgets/dialog
import widgets/toasts
import ../../share/chain { Detail, Fact, Store }
import ../../src/details
import ../../src/publishing
import ../../src/stores
import ./layout { BackLink, Field, Shell }
import ./store_effects { ReuseWarning, StoreEffects }

view NewStoreScreen() at "/stores/new" in Shell {
  live kept = await Server.details.list()
  live in_force = await Server.publishing.in_force()
  live former = await Server.stores.former_numbers()
  var draft = Draft<Store>.blank().preset((edit new) => {
    new.facts.set(@kept.map(detail => Fact { detail: detail.name, value: "" }))
  })

  live reused: List<Int> = if @draft.number.value() is some(number) and @former.has(number) {
    [Int(number)]
  } else {
    []
  }

  <title>"Add a store"</title>
  <BackLink href="/stores">"Stores"</BackLink>
  <h1>"Add a store"</h1>
  <form
    class="card store-form"
    edits={edit @draft}
    key={1}
    on.submit={
      await Server.stores.add(form, seems_unused: @reused.is_empty())
      form.reset()
      router.push("/stores")
    }
  >
    <div class="field-grid">
      <Field label="Store name" value={edit @draft.name} required autofocus/>
      <Field label="Store number" inputmode="numeric" value={edit @draft.number} required/>
      <FactFields draft={edit @draft} kept={@kept}/>
    </div>
    <ReuseWarning numbers={@reused}/>
    <StoreEffects saved={none} typed={@draft.value()} in_force={@in_force}/>
    <footer><button class="primary">"Add store"</button></footer>
  </form>
}

// `memo` is the id of the one that the author was proofreading, if they came from there.
view StoreScreen(number: Int, memo: Text? = none) at "/stores/{number}" in Shell {
  live store = await Server.stores.one(number)
  live kept = await Server.details.list()
  live in_force = await Server.publishing.in_force()
  live way_back: Href = if memo is some(id) { "/memos/{id}/proofread" } else { "/stores" }
  var draft = Draft.of(@store)

  <title>{@store.label()}</title>
  <BackLink href={@way_back}>
    if memo is none { "Stores" } else { "Proofreading" }
  </BackLink>
  <header>
    <hgroup><h1>{@store.name}</h1> <p>"Store {number}"</p></hgroup>
    <RemoveButton store={@store}/>
  </header>
  <form
    class="card store-form"
    edits={edit @draft}
    key={number}
    on.submit={
      await Server.stores.update(number, form)
      toasts.show("{@store.name} has been saved.", kind: :success)
      router.push(@way_back)
    }
  >
    <div class="field-grid">
      <Field label="Store name" value={edit @draft.name} required/>
      <FactFields draft={edit @draft} kept={@kept}/>
    </div>
    <StoreEffects saved={@store} typed={@draft.value()} in_force={@in_force}/>
    <footer><button class="primary">"Save"</button></footer>
  </form>
}

view FactFields(edit draft: Draft<Store>, kept: [Detail]) {
  for at, fact in @draft.facts {
    detail = kept.first_where(it => it.name == fact.detail.text()) else continue
    if detail.kind is :text {
      <Field label={detail.name} value={edit @draft.facts[at].value}/>
    } else {
      <label>
        {detail.name}
        <select value={edit @draft.facts[at].value}>
          <option value="">"Not set"</option>
          for choice in detail.choices key choice { <option value={choice}>{choice}</option> }
        </select>
      </label>
    }
  }
}

view RemoveButton(store: Store) {
  live decision = calls.deciding_on(store)

  <button
    on.click={
      warning = "Its details will be erased, and its managers will have no store."
      if await dialog.confirm(
        "Remove {store.name}?",
        detail: warning,
        accept: "Remove",
        is_destructive: true,
      ) {
        await Server.stores.remove(@decision.seen)
        router.push("/stores")
      }
    }
  >
    "Remove store"
  </button>
}
