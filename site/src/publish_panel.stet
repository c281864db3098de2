// Says whether a draft can go out and what that would do, and has the button that sends it.
import calls
import icons { Icon }
import widgets/dialog
import widgets/toasts
import ../../share/chain { Store }
import ../../share/memo { Memo }
import ../../share/proofreading { Obstacle, name_some }
import ../../share/stage { Stage }
import ../../src/memos { OpenMemo, SeenDraft }
import ../../src/publishing

// `changed` has the stores whose wording publishing would change. There can be some even if the
// draft hasn't been edited, where an earlier release took a store's value for a mark.
pub view PublishPanel(memo: OpenMemo, obstacle: Obstacle?, changed: [Store]) {
  live decision = calls.deciding_on(SeenDraft { id: memo.id, draft: memo.draft })
  live is_out = memo.stage is :published and changed.is_empty()
  live in_force = if memo.stage.is_in_force() { memo.published?.memo } else { none }
  live effect = describe_effect(memo.stage, changed) + describe_limit(memo.draft, @in_force)

  action publish() {
    skip if running

    is_warned = @in_force is some(it) and memo.draft.restarts_clocks(it)
    if await dialog.confirm("Publish this memo?", detail: @effect, accept: "Publish now") {
      await Server.publishing.publish(@decision.seen, seems_to_keep_clocks: not is_warned)
      toasts.show("The memo has been published.", kind: :success)
    }
  }

  <div class="card publish-panel" class.blocked={obstacle is not none and not @is_out}>
    <hgroup>
      if @is_out {
        <h2>"This is what the stores have"</h2>
        <p>"There are no changes to publish."</p>
      } else if obstacle is some(reason) {
        <h2>"This can't go out yet"</h2>
        <p>{reason.explanation()}</p>
      } else {
        <h2>"Ready to publish"</h2>
        <p>{@effect}</p>
      }
    </hgroup>
    if not @is_out {
      <button class="primary" disabled={obstacle is not none} on.click={publish()}>
        <Icon name={icons.send}/>
        "Publish"
      </button>
    }
  </div>
}

fn describe_effect(stage: Stage, changed: [Store]) -> Text {
  count = changed.size.with_noun("store", "stores")
  change = "The wording changes for {count}: {name_some(changed)}."
  revival =
    "It comes out of the archive, and anyone who hasn't acknowledged their wording is asked to."
  match (stage, changed.is_empty()) {
    (:draft, _) => "It goes to {count}, and each manager is asked to acknowledge it."
    (:archived, true) => revival
    (:archived, false) => "{revival} {change}"
    (_, true) => "No store's wording changes, so nobody is asked again."
    (_, false) => "{change} No other store is asked again."
  }
}

// This follows the sentences above, and is empty if there's nothing to say.
fn describe_limit(draft: Memo, in_force: Memo?) -> Text {
  match (draft.limit, in_force) {
    (some(limit), none) => " They have {limit.label()} to do so."
    (some(limit), some(it)) if draft.restarts_clocks(it) => " {limit.restart_warning()}"
    (none, some(it)) if it.limit is not none => " The time limit goes, so nobody has a deadline."
    else => ""
  }
}
