// The exact words that one manager has acknowledged, each time that they did.
import icons { Icon }
import locale
import widgets/dialog
import ../../src/tracking
import ./letter_view { LetterText }

pub view RecordSheet(memo_id: Text, manager_id: Text, name: Str, on.close) {
  live entries = Server.tracking.record(memo_id, manager_id)

  <dialog.Sheet class="record" side={:right} aria-label="{name}'s record" on.close={on.close()}>
    <div class="stack">
      <div class="row">
        <h2>"What {name} acknowledged"</h2>
        <button class="ghost icon end" aria-label="Close" on.click={on.close()}>
          <Icon name={icons.x}/>
        </button>
      </div>
      for at, entry in @entries else [] key at {
        <p class="muted row">
          "{locale.date_time(entry.at)}, at {entry.store}"
          if entry.is_late { <span class="badge warning">"Late"</span> }
        </p>
        <div class="paper">
          if entry.wording.is_empty() {
            <p>"This memo no longer applies to your store."</p>
          } else {
            <LetterText wording={entry.wording}/>
          }
        </div>
      }
    </div>
  </dialog.Sheet>
}
