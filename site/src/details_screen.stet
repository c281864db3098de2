// Where head office chooses what to keep about its stores.
import calls
import editing { Draft }
import icons { Icon }
import widgets/combobox { MultiSelect, Option }
import widgets/dialog
import ../../share/chain { Detail, DetailKind, Name }
import ../../src/details
import ./layout { BackLink, Field, Shell }

table kind_label(kind: DetailKind) -> Str {
  :choice => "One of a list"
  :yes_no => "Yes or no"
  :text   => "Free text"
}

view DetailsScreen() at "/stores/details" in Shell {
  live kept = await Server.details.list()

  <title>"Store details"</title>
  <BackLink href="/stores">"Stores"</BackLink>
  <hgroup>
    <h1>"Store details"</h1>
    <p>"Any detail can fill a blank in a memo, or decide which stores get a passage."</p>
  </hgroup>
  <div class="columns align-top">
    <ul class="list wide" tabindex="-1">
      for name in [chain.store_name, chain.store_number] key name {
        <li><div>{name} <small>"Every store has this"</small></div></li>
      }
      for detail in @kept { <DetailRow detail={detail}/> }
    </ul>
    <NewDetailForm/>
  </div>
}

view DetailRow(detail: Detail) {
  live decision = calls.deciding_on(detail)
  var is_editing = false

  <li>
    <div>
      {detail.name}
      <small>
        if detail.kind is :choice { {detail.choices.join(", ")} } else { {kind_label(detail.kind)} }
      </small>
    </div>
    if detail.kind is :choice {
      <button
        class="ghost small"
        aria-label="Edit the choices for {detail.name}"
        on.click={@is_editing = true}
      >
        "Edit choices"
      </button>
    }
    <button
      class="ghost icon"
      aria-label="Remove {detail.name}"
      on.click={
        question = "Remove {detail.name}?"
        warning = "Every store's value for it will be erased."
        if await dialog.confirm(question, detail: warning, accept: "Remove", is_destructive: true) {
          await Server.details.remove(@decision.seen)
        }
      }
    >
      <Icon name={icons.trash}/>
    </button>
    if @is_editing {
      <ChoicesDialog detail={detail} on.close={@is_editing = false}/>
    }
  </li>
}

view ChoicesDialog(detail: Detail, on.close) {
  var draft = Draft.of(detail.choices)

  <dialog.Dialog aria-label="Choices for {detail.name}" on.close={on.close()}>
    <form
      edits={edit @draft}
      key={detail.name}
      on.submit={
        await Server.details.set_choices(detail.name, form)
        on.close()
      }
    >
      <h2>"Choices for {detail.name}"</h2>
      <ChoicesField choices={@draft.value() else []} on.change={@draft.set(value)}/>
      <footer>
        <button type="button" on.click={on.close()}>"Cancel"</button>
        <button class="primary">"Save"</button>
      </footer>
    </form>
  </dialog.Dialog>
}

view NewDetailForm() {
  var kind = DetailKind.choice
  var choices: List<Name> = []

  fn add(name: Name) {
    await Server.details.add(name, @kind, @choices)
    @choices = []
  }

  // allow(unchecked-edit): this only adds a detail, and shows none that's saved.
  <form
    class="card"
    on.submit={
      await add(form)
      form.reset()
    }
  >
    <h2>"Add a detail"</h2>
    <Field label="Name" name="name" placeholder="Region, Bakery, Closing time…" required/>
    <label>
      "Kind"
      <select value={edit @kind}>
        for option in DetailKind.all {
          <option value={option.name}>{kind_label(option)}</option>
        }
      </select>
    </label>
    if @kind is :choice {
      <ChoicesField choices={@choices} on.change={@choices = value}/>
    }
    <footer><button class="primary">"Add detail"</button></footer>
  </form>
}

view ChoicesField(choices: List<Name>, on.change: List<Name>) {
  fn choose(options: [Option]) {
    names = options.filter_map(option => Name.of(option.value))
    if names.size < options.size {
      fail calls.invalid("A choice can have up to 60 characters, and no curly brackets.")
    }

    on.change(names)
  }

  <div class="labeled">
    <span>"Choices"</span>
    <MultiSelect
      aria-label="Choices"
      allows_custom={true}
      options={[]}
      chosen={choices.map(choice => Option { value: choice, label: choice })}
      on.change={choose(value)}
    />
    <small>"Put a comma after each one."</small>
  </div>
}
