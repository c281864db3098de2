// Head office's list of memos.
import icons { Icon }
import router
import widgets/relative_time { RelativeTime }
import ../../src/home { ListedMemo }
import ../../src/memos
import ./getting_started { GettingStarted }
import ./layout { Shell }
import ./memo_frame { title_or_untitled }

view MemoList() at "/memos" in Shell {
  live listed = await Server.home.memo_list()

  <title>"Memos"</title>
  <header>
    <hgroup><h1>"Memos"</h1> <p>"Write it once, and each store gets its own wording."</p></hgroup>
    <button class="primary" on.click={router.push("/memos/{await Server.memos.create()}")}>
      <Icon name={icons.plus}/>
      "New memo"
    </button>
  </header>
  if @listed.memos.is_empty() {
    <GettingStarted may_load_sample={@listed.may_load_sample}/>
  }
  <ul class="list">
    for memo in @listed.memos { <MemoRow memo={memo}/> }
  </ul>
}

view MemoRow(memo: ListedMemo) {
  <li>
    <div>
      <a class="title-link" href="/memos/{memo.id}">{title_or_untitled(memo.title)}</a>
      <small>
        "Edited by {memo.edited.name} "
        <RelativeTime at={memo.edited.at} is_past={true}/>
      </small>
    </div>
  </li>
}
