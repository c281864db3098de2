// Where an author writes a memo.
import drafts
import editing { Draft }
import icons { Icon }
import router
import extra/sortable { Sortable }
import ../../share/chain { Detail, Store }
import ../../share/memo { Memo, max_passages }
import ../../share/time_limit { TimeLimit, Unit }
import ../../src/details
import ../../src/memos
import ../../src/stores
import ./layout { Field }
import ./leaving
import ./memo_frame { MemoFrame }
import ./passage_editor { PassageEditor }
import ./preview { Preview }

view WriteScreen(id: Text) at "/memos/{id}" in MemoFrame {
  live saved = await Server.memos.one(id)
  live all_stores = await Server.stores.list()
  live kept = await Server.details.list()
  var draft = Draft.of(@saved.draft)
  var is_going_on = false

  task guard_typing {
    run while leaving.has_unsaved_edits()

    await router.ask_before_leaving(leaving.question)
  }

  <div class="writing">
    // Once another screen is loading, it's too late to warn of a new edit, so none is taken.
    <form
      id="memo"
      inert={router.shown_url() != router.url}
      edits={edit @draft}
      key={id}
      on.submit={
        await Server.memos.save(id, form)
        if @is_going_on { router.push("/memos/{id}/proofread") }
      }
    >
      <drafts.Autosave name="memo"/>
      <Field label="Title" value={edit @draft.title} autocomplete="off"/>
      <Passages draft={edit @draft} stores={@all_stores} details={@kept}/>
      <LimitEditor limit={edit @draft.limit}/>
      <div class="save-bar row">
        <span class="muted" role="status">
          if leaving.has_unsaved_edits() { "Not saved yet" } else { "Saved" }
        </span>
        <button class="end" on.click={@is_going_on = false}>"Save draft"</button>
        <button class="primary" on.click={@is_going_on = true}>"Save and proofread"</button>
      </div>
    </form>
    <Preview memo={words_of(@draft)} stores={@all_stores}/>
  </div>
}

// A limit that's half typed doesn't stop the preview.
fn words_of(draft: Draft<Memo>) -> Memo? {
  Memo { title: try draft.title.value(), passages: try draft.passages.value() }
}

view LimitEditor(edit limit: Draft<TimeLimit?>) {
  // Left to itself, the form would mark the unit, which is TimeLimit's last field.
  live is_out_of_range = @limit.count.value() is not none and @limit.value() is none

  <div class="time-limit">
    <label><input type="checkbox" checked={edit @limit}/> "Give managers a time limit"</label>
    if @limit.is_on() {
      <div class="row">
        <input
          aria-label="Time limit"
          inputmode="numeric"
          value={edit @limit.count}
          form-problem={if @is_out_of_range { time_limit.out_of_range }}
        />
        <select aria-label="Hours or days" value={edit @limit.unit}>
          for unit in Unit.all { <option value={unit.name}>{unit.name}</option> }
        </select>
      </div>
      <small class="muted">"Each manager's time runs from when they're asked."</small>
    }
  </div>
}

view Passages(edit draft: Draft<Memo>, stores: [Store], details: [Detail]) {
  live ids = @draft.passages.map(passage => passage.id.value() else 0)

  fn add() {
    // A random id can't clash with one that another author is adding.
    id = Random.below(1 << 50)
    @draft.passages.add().id.set(id)
    Window.focus("passage-{id}")
  }

  // Another author may move the passages while this one is being asked to confirm.
  fn remove(id: Int) { @draft.passages.retain(passage => passage.id.value() != id) }

  fn move(change: sortable.Move<Int>) {
    moved = @draft.passages.remove(change.from.index)
    @draft.passages.insert(change.to.index, moved)
  }

  <Sortable
    class="passages"
    items={@ids}
    id={id => id}
    name={id => "Passage {(@ids.find(id) else 0) + 1}"}
    label="Passages"
    by_handle_only={true}
    on.move={move(value)}
  >
    view row(id) {
      at = @ids.find(id) else return
      <PassageEditor
        passage={edit @draft.passages[at]}
        number={at + 1}
        stores={stores}
        details={details}
        on.remove={remove(id)}
      />
    }
  </Sortable>
  <button type="button" class="add-passage" disabled={@ids.size >= max_passages} on.click={add()}>
    <Icon name={icons.plus}/>
    "Add a passage"
  </button>
}
