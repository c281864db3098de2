// A draft's different versions, to read one at a time.
import widgets/tabs
import ../../share/memo { Memo }
import ../../share/proofreading { Version, name_some }
import ../../share/wording { Wording, wording_for }
import ./letter_view { Changes, LetterText }

// The open version is the one that the store with this `number` gets, or else the first.
// `published` is what the stores have now, if the memo is in force and has been edited since.
pub view Versions(versions: [Version], published: Memo?, edit number: Int) {
  live positions = List.filled_by(versions.size, at => at)
  live open = versions.find_where(it => it.stores.any(store => store.number == @number)) else 0
  live readers = versions.flat_map(it => copy it.stores).sorted_by(store => store.number)

  <div class="versions">
    <div class="stack">
      <select
        aria-label="Find a store's version"
        value={0}
        key={@number}
        on.change={@number = value}
      >
        <option value="0">"Find a store…"</option>
        for store in @readers { <option value="{store.number}">{store.label()}</option> }
      </select>
      <tabs.Tabs
        id="versions"
        aria-label="Versions"
        is_vertical={true}
        items={@positions}
        selected={@open}
        on.select={@number = versions[value].stores[0].number}
      >
        view label(at) {
          if versions.get(at) is some(version) {
            <VersionLabel version={version} at={at} is_changed={is_changed(version, published)}/>
          }
        }
      </tabs.Tabs>
    </div>
    <tabs.Panel id="versions" class="stack">
      if versions.get(@open) is some(version) {
        <OpenVersion version={version} baselines={baselines(versions, @open, published)}/>
      }
    </tabs.Panel>
  </div>
}

fn is_changed(version: Version, published: Memo?) -> Bool {
  published is some(memo)
    and version.stores.any(store => wording_for(memo, store) != version.wording)
}

view VersionLabel(version: Version, at: Int, is_changed: Bool) {
  <span class="row">
    <strong>"Version {at + 1}"</strong>
    if not version.wording.is_filled() {
      <span class="badge danger">"Unfilled"</span>
    } else if is_changed {
      <span class="badge warning">"Changed"</span>
    }
    <span class="end">{version.stores.size.with_noun("store", "stores")}</span>
  </span>
  <small>{name_some(version.stores)}</small>
}

// A wording that a version can be compared with.
data Baseline { label: Text, wording: Wording }

// Once the first version has been read, the others need only be compared with it. A version's
// stores may not all have the same words now, so there's a baseline for each that would change.
fn baselines(versions: [Version], at: Int, published: Memo?) -> List<Baseline> {
  var found = List<Baseline>()
  if at > 0 {
    found.push(Baseline { label: "Compare with version 1", wording: versions[0].wording })
  }

  memo = published else return found
  for earlier in proofreading.versions(memo, versions[at].stores) {
    if earlier.wording == versions[at].wording { continue }
    label = "Compare with what's published for {name_some(earlier.stores)}"
    found.push(Baseline { label, wording: earlier.wording })
  }

  found
}

view OpenVersion(version: Version, baselines: [Baseline]) {
  var choice = ""
  live baseline = baselines.first_where(it => it.label == @choice)

  <div class="row">
    <ul class="store-chips" aria-label="Stores that get this version">
      for store in version.stores { <li class="badge">{store.label()}</li> }
    </ul>
    if not baselines.is_empty() {
      <select
        class="end"
        aria-label="Show"
        value={@baseline?.label else ""}
        on.change={@choice = value}
      >
        <option value="">"Show as the stores read it"</option>
        for at, it in baselines key at { <option value={it.label}>{it.label}</option> }
      </select>
    }
  </div>
  <div class="paper">
    if @baseline is some(it) {
      <Changes before={it.wording} after={version.wording}/>
    } else {
      <LetterText wording={version.wording}/>
    }
  </div>
}
