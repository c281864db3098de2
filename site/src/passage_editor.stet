// One passage in the memo's form.
import browser
import editing { Draft }
import icons { Icon }
import text_search
import widgets/combobox
import widgets/dialog
import widgets/menus
import ../../share/blanks
import ../../share/chain { Detail, Store }
import ../../share/memo { Passage, max_conditions }
import ./condition_editor { ConditionEditor }

pub view PassageEditor(
  edit passage: Draft<Passage>,
  number: Int,
  stores: [Store],
  details: [Detail],
  on.remove,
) {
  live audience = Passage { id: 0, conditions: @passage.conditions.value() else [] }
  live reach = stores.count(store => @audience.applies_to(store))

  action remove() {
    skip if running

    is_sure = @passage.text.text().is_blank()
      or await dialog.confirm("Remove passage {number}?", accept: "Remove", is_destructive: true)
    if is_sure { await on.remove() }
  }

  fn add_condition() {
    @passage.conditions.add().detail.set(details.first()?.name else chain.store_number)
  }

  <div class="passage" class.conditional={not @passage.conditions.is_empty()}>
    <div class="row">
      <strong>"Passage {number}"</strong>
      <Reach count={@reach} total={stores.size}/>
      <button
        type="button"
        class="ghost icon small end"
        aria-label="Remove passage {number}"
        on.click={remove()}
      >
        <Icon name={icons.trash}/>
      </button>
    </div>
    for at, _ in @passage.conditions key at {
      <ConditionEditor
        condition={edit @passage.conditions[at]}
        name="condition {at + 1} of passage {number}"
        lead={if at == 0 { "Only if" } else { "and" }}
        stores={stores}
        details={details}
        on.remove={_ = @passage.conditions.remove(at)}
      />
    }
    <PassageText passage={edit @passage} number={number} names={chain.detail_names(details)}>
      <button
        type="button"
        class="ghost small"
        aria-label="Add a condition to passage {number}"
        disabled={@passage.conditions.size >= max_conditions}
        on.click={add_condition()}
      >
        <Icon name={icons.funnel}/>
        if @passage.conditions.is_empty() { "Limit to some stores" } else { "Add a condition" }
      </button>
    </PassageText>
  </div>
}

view Reach(count: Int, total: Int) {
  if count == 0 {
    <span class="reach badge warning">"Nobody would receive this"</span>
  } else if count == total {
    <span class="reach badge">"Every store"</span>
  } else {
    <span class="reach badge primary">"{count} of {total} stores"</span>
  }
}

// Typing a curly bracket offers the details' `names`, and so does a menu. The children go beside
// that menu.
view PassageText(edit passage: Draft<Passage>, number: Int, names: [Text], children: view()) {
  var caret = 0
  live id: HtmlName = "passage-{@passage.id.value() else 0}"
  live text = Text(@passage.text.text())
  live started = combobox.word_at(@text, @caret, "\{")
  live offered = if @started is some(typed) {
    names.filter(name => text_search.contains(name, typed.word))
  } else {
    []
  }

  live list = combobox.choices(@offered, mode: :in_text, on.pick: complete(value))

  fn put_blank(before: Text, name: Str, after: Text) {
    start = before + blanks.for_detail(name)
    editing.enter(edit @passage.text, start + after)
    Window.place_caret(@id, start)
  }

  fn complete(name: Text) {
    typed = copy (@started else return)
    put_blank(typed.before, name, typed.after)
  }

  fn insert(name: Str) {
    field = document.get_element_by_id(@id)?.as<HTMLTextAreaElement>() else return
    before = String.slice(@text, 0, field.selection_end)
    put_blank(before, name, @text[before.size..])
  }

  <textarea
    id={@id}
    aria-label="Text of passage {number}"
    aria-autocomplete="list"
    aria-controls={@list.id}
    aria-activedescendant={@list.active_id}
    value={edit @passage.text}
    on.input={
      @caret = event.selection?.1 else 0
      @list.start_over()
    }
    on.keydown={_ = @list.press(event)}
    on.blur={@list.close()}
  ></textarea>
  <combobox.Listbox list={@list}>
    view row(name) { "{name}" }
  </combobox.Listbox>
  <div class="row passage-tools">
    children()
    <menus.Menu type="button" class="ghost small" aria-label="Insert a blank in passage {number}">
      view label() {
        <Icon name={icons.braces}/>
        "Insert a blank"
      }
      for name in names key name {
        <menus.MenuItem on.click={insert(name)}>{name}</menus.MenuItem>
      }
    </menus.Menu>
  </div>
}
