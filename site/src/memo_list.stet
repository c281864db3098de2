// Head office's list of memos.
import icons { Icon }
import router
import ../../src/home { ListedMemo }
import ../../src/memos
import ../../src/overdue
import ../../src/tracking { Progress }
import ./getting_started { GettingStarted }
import ./layout { Shell }
import ./memo_frame { Byline, StageBadge, title_or_untitled }

view MemoList() at "/memos" in Shell {
  live listed = await Server.home.memo_list()
  live counts = await Server.overdue.counts()

  <title>"Memos"</title>
  <header>
    <hgroup><h1>"Memos"</h1> <p>"Write it once, and each store gets its own wording."</p></hgroup>
    <button class="primary" on.click={router.push("/memos/{await Server.memos.create()}")}>
      <Icon name={icons.plus}/>
      "New memo"
    </button>
  </header>
  if @listed.memos.is_empty() {
    <GettingStarted may_load_sample={@listed.may_load_sample}/>
  }
  <Group heading="Drafts" memos={@listed.memos.filter(it => it.stage is :draft)}/>
  <Group
    heading="Published"
    memos={@listed.memos.filter(it => it.stage.is_in_force())}
    overdue_counts={@counts}
  />
  <Group heading="Archived" memos={@listed.memos.filter(it => it.stage is :archived)}/>
}

view Group(heading: Str, memos: [ListedMemo], overdue_counts: Map<Text, Int> = Map()) {
  if memos.is_empty() { return }
  <section class="memo-group" aria-label={heading}>
    <h2>{heading} <span class="muted">" {memos.size}"</span></h2>
    <ul>
      for memo in memos {
        <li><MemoLink memo={memo} overdue_count={overdue_counts.get(memo.id) else 0}/></li>
      }
    </ul>
  </section>
}

view MemoLink(memo: ListedMemo, overdue_count: Int) {
  live address: Href = if memo.stage is :draft | :edited {
    "/memos/{memo.id}"
  } else {
    "/memos/{memo.id}/acknowledgments"
  }

  <a class="memo-card" href={@address}>
    <div>
      <span class="row">
        <strong>{title_or_untitled(memo.title)}</strong>
        if memo.stage is :edited { <StageBadge stage={memo.stage}/> }
        if overdue_count > 0 {
          <span class="overdue badge danger">"{overdue_count} overdue"</span>
        }
      </span>
      <small><Byline edited={memo.edited} published={memo.published}/></small>
    </div>
    if memo.progress is some(progress) { <ProgressBar progress={progress}/> }
  </a>
}

view ProgressBar(progress: Progress) {
  live readers = progress.acknowledged + progress.waiting

  <div class="progress">
    <span>"{progress.acknowledged} of {@readers} acknowledged"</span>
    <progress aria-hidden="true" value={progress.acknowledged} max={max(@readers, 1)}></progress>
    if progress.unmanaged_stores > 0 {
      <small>"{progress.unmanaged_stores.with_noun("store has", "stores have")} no manager"</small>
    }
  </div>
}
