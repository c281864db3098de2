// What saving a store would do to its published memos.
import ../../share/chain { Store }
import ../../share/memo { Memo }
import ../../share/wording { no_wording, unfilled_blanks, wording_for }
import ./letter_view { Changes }

pub view ReuseWarning(numbers: [Int]) {
  if numbers.is_empty() { return }
  <p class="reused alert warning" role="status">{chain.reuse_warning(numbers)}</p>
}

// `saved` is none for a new store, and `typed` is none while the form isn't filled in.
pub view StoreEffects(saved: Store?, typed: Store?, in_force: [Memo]) {
  store = typed else return

  for at, memo in in_force key at {
    before = saved.map(it => wording_for(memo, it)) else no_wording
    after = wording_for(memo, store)
    if unfilled_blanks(memo, store).first() is some(blank) {
      <p class="effect alert danger">
        "“{memo.title}” is published, and this store would have nothing to fill its {blank}."
      </p>
    } else if before != after {
      <details class="effect what-changed" open={saved is not none}>
        <summary>
          if before.is_empty() {
            "Saving sends “{memo.title}” to this store"
          } else {
            "Saving changes this store's wording of “{memo.title}”"
          }
        </summary>
        <Changes before={before} after={after} whole_text={false}/>
      </details>
    }
  }
}
