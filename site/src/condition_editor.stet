// One of the conditions that choose a passage's stores, such as "Region is Scotland or Wales".
import editing { Draft }
import icons { Icon }
import text_search
import widgets/combobox { MultiSelect, Option }
import ../../share/chain { Detail, Store }
import ../../share/memo { Condition }
import ./detail_options { options_for }

// `name` tells it from the other conditions, for a screen reader.
pub view ConditionEditor(
  edit condition: Draft<Condition>,
  name: Str,
  lead: Str,
  stores: [Store],
  details: [Detail],
  on.remove,
) {
  var search = ""

  // Conditions are drawn by position, so the next takes over a removed one's button. A click makes
  // it a new button, which Stet keeps from the rest of a double click. A key leaves it the focus.
  var clicks = 0
  live detail = Text(@condition.detail.text())
  live offered = options_for(@detail, stores, details)
  live chosen = (@condition.values.value() else []).map(value => option_for(value, @offered))
  live matching = @offered.filter(option => text_search.contains(option.label, @search))

  <div class="condition">
    <span class="muted">{lead}</span>
    <select
      aria-label="Detail for {name}"
      value={edit @condition.detail}
      on.change={@condition.values.set([])}
    >
      for it in details { <option value={it.name}>{it.name}</option> }
      <option value={chain.store_number}>"Store"</option>
      if @detail != chain.store_number and not details.any(it => it.name == @detail) {
        <option value={@detail}>"{@detail} (removed)"</option>
      }
    </select>
    <select
      aria-label="Test for {name}"
      value={if @condition.is_negated.value() == true { "is not" } else { "is" }}
      on.change={@condition.is_negated.set(value == "is not")}
    >
      <option value="is">"is"</option>
      <option value="is not">"is not"</option>
    </select>
    <MultiSelect
      aria-label="Values for {name}"
      placeholder={if @chosen.is_empty() { "Choose…" } else { "or…" }}
      chosen={@chosen}
      options={@matching[..min(@matching.size, 100)]}
      on.search={@search = value}
      on.change={@condition.values.set(value.map(option => copy option.value))}
    />
    <button
      type="button"
      class="ghost icon small"
      aria-label="Remove {name}"
      key={@clicks}
      on.click={
        if event.click_count > 0 { @clicks += 1 }
        on.remove()
      }
    >
      <Icon name={icons.x}/>
    </button>
  </div>
}

fn option_for(value: Str, offered: [Option]) -> Option {
  offered.first_where(it => it.value == value) else Option { value, label: "{value} (no store)" }
}
