// What an author can do to a memo, apart from writing and publishing it.
import calls
import icons { Icon }
import router
import widgets/dialog
import widgets/menus
import ../../src/memos { OpenMemo, SeenDraft }
import ../../src/publishing
import ./leaving

pub view MemoMenu(memo: OpenMemo) {
  live decision = calls.deciding_on(SeenDraft { id: memo.id, draft: memo.draft })
  live publication = calls.deciding_on(memo.published?.by.at else Moment.epoch())

  action duplicate() {
    skip if running

    is_warned = leaving.has_unsaved_edits()
    if not leaving.may_leave() { return }
    copy_id = await Server.memos.duplicate(memo.id)

    // They may have begun an edit while it was being made.
    if is_warned or leaving.may_leave() { router.push("/memos/{copy_id}") }
  }

  action delete() {
    skip if running

    if await dialog.confirm(
      "Delete this draft?",
      detail: if leaving.has_unsaved_edits() { "Your unsaved edits go with it." } else { "" },
      accept: "Delete",
      is_destructive: true,
    ) {
      await Server.memos.delete(@decision.seen)
      router.push("/memos")
    }
  }

  action discard_changes() {
    skip if running

    if await dialog.confirm(
      "Discard the unpublished changes?",
      detail: "The draft goes back to what the stores have.",
      accept: "Discard",
      is_destructive: true,
    ) {
      await Server.memos.discard_changes(@decision.seen)
    }
  }

  action archive() {
    skip if running

    if await dialog.confirm(
      "Archive this memo?",
      detail: "Managers can still read it, but won't be asked to acknowledge it. To bring it back, publish it again.",
      accept: "Archive",
    ) {
      await Server.publishing.archive(memo.id, @publication.seen)
    }
  }

  <menus.Menu class="ghost icon" aria-label="More">
    view label() { <Icon name={icons.ellipsis}/> }
    <menus.MenuItem on.click={duplicate()}>"Copy to a new memo"</menus.MenuItem>
    if memo.stage is :edited {
      <menus.MenuItem on.click={discard_changes()}>"Discard unpublished changes"</menus.MenuItem>
    }
    if memo.stage.is_in_force() {
      <menus.MenuItem on.click={archive()}>"Archive memo"</menus.MenuItem>
    }
    if memo.stage is :draft {
      <menus.MenuItem on.click={delete()}>"Delete draft"</menus.MenuItem>
    }
  </menus.Menu>
}
