// What goes around the screens of one memo.
import calls
import icons { Icon }
import router
import widgets/dialog
import widgets/menus
import widgets/relative_time { RelativeTime }
import widgets/tabs
import ../../src/memos { OpenMemo, SeenDraft, Signature, Stage }
import ./layout { BackLink, Shell }

pub fn title_or_untitled(title: Str) -> Text {
  if title.is_blank() { "Untitled memo" } else { title }
}

table Step        | label: Str {
  write           | "Write"
  proofread       | "Proofread and publish"
  acknowledgments | "Acknowledgments"
}

fn address_of(step: Step, id: Str) -> Href {
  if step is :write { "/memos/{id}" } else { "/memos/{id}/{step.name}" }
}

pub view MemoFrame(id: Text, children: view()) at "/memos/{id}" in Shell {
  live memo = await Server.memos.one(id)
  live step = Step.from_name(router.segments().get(2) else "") else Step.write

  <title>{title_or_untitled(@memo.draft.title)}</title>
  <BackLink href="/memos">"Memos"</BackLink>
  <header>
    <hgroup>
      <h1>{title_or_untitled(@memo.draft.title)}</h1>
      <p class="row">
        <StageBadge stage={@memo.stage}/>
        <Byline edited={@memo.edited} published={@memo.published?.by}/>
      </p>
    </hgroup>
    <MemoMenu memo={@memo}/>
  </header>
  <tabs.Tabs
    id="steps"
    aria-label="Steps"
    items={Step.all}
    selected={@step}
    on.select={router.push(address_of(value, id))}
  >
    view label(it) { "{it.label}" }
  </tabs.Tabs>
  <tabs.Panel id="steps" class="stack step">children()</tabs.Panel>
}

pub view StageBadge(stage: Stage) {
  match stage {
    :draft => <span class="badge">"Draft"</span>
    :published => <span class="badge success">"Published"</span>
    :edited => <span class="badge warning">"Unpublished changes"</span>
    :archived => <span class="badge">"Archived"</span>
  }
}

// Says whichever happened last.
pub view Byline(edited: Signature, published: Signature?) {
  <span>
    if published is some(it) and it.at >= edited.at {
      "Published by {it.name} " <RelativeTime at={it.at} is_past={true}/>
    } else {
      "Edited by {edited.name} " <RelativeTime at={edited.at} is_past={true}/>
    }
  </span>
}

view MemoMenu(memo: OpenMemo) {
  live decision = calls.deciding_on(SeenDraft { id: memo.id, draft: memo.draft })

  action duplicate() {
    skip if running

    router.push("/memos/{await Server.memos.duplicate(memo.id)}")
  }

  action delete() {
    skip if running

    if await dialog.confirm("Delete this draft?", accept: "Delete", is_destructive: true) {
      await Server.memos.delete(@decision.seen)
      router.push("/memos")
    }
  }

  <menus.Menu class="ghost icon" aria-label="More">
    view label() { <Icon name={icons.ellipsis}/> }
    <menus.MenuItem on.click={duplicate()}>"Copy to a new memo"</menus.MenuItem>
    if memo.stage is :draft {
      <menus.MenuItem on.click={delete()}>"Delete draft"</menus.MenuItem>
    }
  </menus.Menu>
}
