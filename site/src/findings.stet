// What proofreading has found in a draft.
import icons { Icon }
import ../../share/blanks
import ../../share/chain { Detail, Store }
import ../../share/memo { Memo }
import ../../share/proofreading { name_some }

pub view Findings(memo_id: Str, memo: Memo, stores: [Store], details: [Detail]) {
  live gaps = proofreading.gaps(memo, stores)
  live unreached = proofreading.unreached(memo, stores)
  live undecided = proofreading.undecided(memo, stores, details)
  live left_out = proofreading.left_out(memo, stores)

  <ul class="findings">
    for blank, lacking in @gaps key blank {
      <li class="danger">
        <Icon name={icons.circle_alert}/>
        <Gap memo_id={memo_id} blank={blank} lacking={lacking} details={details}/>
      </li>
    }
    for at in @unreached key at {
      <li class="warning">
        <Icon name={icons.triangle_alert}/>
        <p>"Nobody would receive passage {at + 1}: " <q>{opening(memo.passages[at].text)}</q></p>
      </li>
    }
    for at, passage in memo.passages {
      for i, condition in passage.conditions key i {
        for j, choice in proofreading.lost_choices(condition, details) key j {
          <li class="warning">
            <Icon name={icons.triangle_alert}/>
            <p>
              "Passage {at + 1} has a condition on “{choice}”, "
              "which is no longer a choice for {condition.detail}."
            </p>
          </li>
        }
      }
    }
    for detail, lacking in @undecided key detail {
      <li class="warning">
        <Icon name={icons.triangle_alert}/>
        <p>
          "A condition asks about {detail}, which isn't set for "
          <StoreLinks memo_id={memo_id} stores={lacking}/> "."
        </p>
      </li>
    }
    if 0 < @left_out.size < stores.size {
      <li>
        <Icon name={icons.info}/>
        <p>"No passage applies to {name_some(@left_out)}, so the memo won't go there."</p>
      </li>
    }
  </ul>
}

view Gap(memo_id: Str, blank: Str, lacking: [Store], details: [Detail]) {
  <p>
    <mark class="gap">{blank}</mark>
    if proofreading.is_known(blank, details) {
      " isn't set for " <StoreLinks memo_id={memo_id} stores={lacking}/> "."
    } else if blanks.detail_name(blank) is none {
      " has no partner. A blank needs a curly bracket at each end."
    } else {
      " isn't one of your store details. Check its spelling."
    }
  </p>
}

const max_links = 12

view StoreLinks(memo_id: Str, stores: [Store]) {
  for at, store in stores[..min(stores.size, max_links)] {
    if at > 0 { ", " }
    <a href="/stores/{store.number}?memo={memo_id}">{store.name}</a>
  }
  if stores.size > max_links { " and {stores.size - max_links} more" }
}

fn opening(text: Str) -> Text {
  line = chain.tidy(text)
  if line.size <= 80 { line } else { "{line.first_bytes(80)}…" }
}
