// A draft's different versions, to read one at a time.
import widgets/tabs
import ../../share/proofreading { Version, name_some }
import ../../share/wording { Wording }
import ./letter_view { Changes, LetterText }

// The open version is the one that the store with this `number` gets, or else the first.
pub view Versions(versions: [Version], edit number: Int) {
  live positions = List.filled_by(versions.size, at => at)
  live open = versions.find_where(it => it.stores.any(store => store.number == @number)) else 0
  live readers = versions.flat_map(it => copy it.stores).sorted_by(store => store.number)

  <div class="versions">
    <div class="stack">
      <select
        aria-label="Find a store's version"
        value={0}
        key={@number}
        on.change={@number = value}
      >
        <option value="0">"Find a store…"</option>
        for store in @readers { <option value="{store.number}">{store.label()}</option> }
      </select>
      <tabs.Tabs
        id="versions"
        aria-label="Versions"
        is_vertical={true}
        items={@positions}
        selected={@open}
        on.select={@number = versions[value].stores[0].number}
      >
        view label(at) {
          if versions.get(at) is some(version) { <VersionLabel version={version} at={at}/> }
        }
      </tabs.Tabs>
    </div>
    <tabs.Panel id="versions" class="stack">
      if versions.get(@open) is some(version) {
        <OpenVersion
          version={version}
          first={if @open > 0 { some(copy versions[0].wording) } else { none }}
        />
      }
    </tabs.Panel>
  </div>
}

view VersionLabel(version: Version, at: Int) {
  <span class="row">
    <strong>"Version {at + 1}"</strong>
    if not version.wording.is_filled() { <span class="badge danger">"Unfilled"</span> }
    <span class="end">{version.stores.size.with_noun("store", "stores")}</span>
  </span>
  <small>{name_some(version.stores)}</small>
}

// Once the first version has been read, the others need only be compared with it.
view OpenVersion(version: Version, first: Wording?) {
  var is_comparing = false

  <div class="row">
    <ul class="store-chips" aria-label="Stores that get this version">
      for store in version.stores { <li class="badge">{store.label()}</li> }
    </ul>
    if first is not none {
      <label class="end">
        <input type="checkbox" role="switch" checked={edit @is_comparing}/>
        "Compare with version 1"
      </label>
    }
  </div>
  <div class="paper">
    if @is_comparing and first is some(other) {
      <Changes before={other} after={version.wording}/>
    } else {
      <LetterText wording={version.wording}/>
    }
  </div>
}
