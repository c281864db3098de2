// What goes around the screens of one memo.
import router
import widgets/relative_time { RelativeTime }
import widgets/tabs
import ../../share/stage { Stage }
import ../../src/memos { Signature }
import ./layout { BackLink, Shell }
import ./leaving
import ./memo_menu { MemoMenu }

pub fn title_or_untitled(title: Str) -> Text {
  if title.is_blank() { "Untitled memo" } else { title }
}

table Step        | label: Str {
  write           | "Write"
  proofread       | "Proofread and publish"
  acknowledgments | "Acknowledgments"
}

fn address_of(step: Step, id: Str) -> Href {
  if step is :write { "/memos/{id}" } else { "/memos/{id}/{step.name}" }
}

pub view MemoFrame(id: Text, children: view()) at "/memos/{id}" in Shell {
  live memo = await Server.memos.one(id)
  live step = Step.from_name(router.segments().get(2) else "") else Step.write

  <title>{title_or_untitled(@memo.draft.title)}</title>
  <BackLink href="/memos">"Memos"</BackLink>
  <header>
    <hgroup>
      <h1>{title_or_untitled(@memo.draft.title)}</h1>
      <p class="row">
        <StageBadge stage={@memo.stage}/>
        <Byline edited={@memo.edited} published={@memo.published?.by}/>
      </p>
    </hgroup>
    <MemoMenu memo={@memo}/>
  </header>
  <tabs.Tabs
    id="steps"
    aria-label="Steps"
    items={Step.all}
    selected={@step}
    on.select={if value == @step or leaving.may_leave() { router.push(address_of(value, id)) }}
  >
    view label(it) { "{it.label}" }
  </tabs.Tabs>
  <tabs.Panel id="steps" class="stack step">children()</tabs.Panel>
}

pub view StageBadge(stage: Stage) {
  match stage {
    :draft => <span class="badge">"Draft"</span>
    :published => <span class="badge success">"Published"</span>
    :edited => <span class="badge warning">"Unpublished changes"</span>
    :archived => <span class="badge">"Archived"</span>
  }
}

// Says whichever happened last.
pub view Byline(edited: Signature, published: Signature?) {
  <span>
    if published is some(it) and it.at >= edited.at {
      "Published by {it.name} " <RelativeTime at={it.at} is_past={true}/>
    } else {
      "Edited by {edited.name} " <RelativeTime at={edited.at} is_past={true}/>
    }
  </span>
}
