// One passage in the memo's form.
import editing { Draft }
import icons { Icon }
import widgets/dialog
import ../../share/memo { Passage }

pub view PassageEditor(edit passage: Draft<Passage>, number: Int, on.remove) {
  action remove() {
    skip if running

    is_sure = @passage.text.text().is_blank()
      or await dialog.confirm("Remove passage {number}?", accept: "Remove", is_destructive: true)
    if is_sure { await on.remove() }
  }

  <div class="passage">
    <div class="row">
      <strong>"Passage {number}"</strong>
      <button
        type="button"
        class="ghost icon small end"
        aria-label="Remove passage {number}"
        on.click={remove()}
      >
        <Icon name={icons.trash}/>
      </button>
    </div>
    <textarea
      id="passage-{@passage.id.value() else 0}"
      aria-label="Text of passage {number}"
      value={edit @passage.text}
    ></textarea>
  </div>
}
