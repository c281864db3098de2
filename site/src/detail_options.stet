// The values of a detail that an author can pick stores by, in a condition or on the Overdue
// screen.
import widgets/combobox { Option }
import ../../share/chain { Detail, Store }

pub fn options_for(name: Str, stores: [Store], details: [Detail]) -> List<Option> {
  if name == chain.store_number {
    return stores.map(store => Option { value: "{store.number}", label: store.label() })
  }

  detail = details.first_where(it => it.name == name) else return []
  values = if detail.kind is :text {
    Map.of(stores.filter_map(store => store.value(name)), it => (copy it, true)).keys().sorted()
  } else {
    detail.choices.map(choice => Text(choice))
  }

  values.map(value => Option { value, label: value })
}
