// The memo that's being written, as one store would read it.
import ../../share/chain { Store }
import ../../share/memo { Memo }
import ../../share/proofreading { name_some }
import ../../share/wording { wording_for }
import ./letter_view { LetterText }

// `memo` is none while a field doesn't fit.
pub view Preview(memo: Memo?, stores: [Store]) {
  var number = 0
  live shown = stores.first_where(store => store.number == @number) else stores.first()
  var unfilled: List<Store> = []

  // Trying every store at each keystroke would slow the typing in a large chain.
  task find_unfilled {
    restart on memo, stores

    await sleep(400ms)
    typed = memo else return
    @unfilled = stores.filter(store => not wording_for(typed, store).is_filled())
  }

  <aside class="preview" aria-label="Preview">
    if stores.is_empty() {
      <p class="empty"><a href="/stores">"Add your stores to see what each would read."</a></p>
    }
    store = @shown else return
    <label class="preview-store">
      "Preview for"
      <select value={Int(store.number)} on.change={@number = value}>
        for it in stores { <option value="{it.number}">{it.label()}</option> }
      </select>
    </label>
    if @unfilled.first() is some(first) {
      <p class="alert danger">
        <span>
          "There's an unfilled blank for {name_some(@unfilled)}. "
          if not @unfilled.has(store) {
            <button type="button" class="link" on.click={@number = first.number}>"Show me"</button>
          }
        </span>
      </p>
    }
    <div class="paper">
      match memo.map(typed => wording_for(typed, store)) {
        none => <p class="muted">"The title or a passage is too long to preview."</p>
        some(it) if it.is_empty() => <p class="muted">"{store.name} gets nothing so far."</p>
        some(it) => <LetterText wording={it}/>
      }
    </div>
    <small class="muted">
      "Begin a line with # for a heading, or - for a bullet. Type \{ for a blank."
    </small>
  </aside>
}
