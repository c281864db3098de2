// Where an author reads each version of a draft.
import ../../share/proofreading
import ../../src/details
import ../../src/memos
import ../../src/stores
import ./findings { Findings }
import ./memo_frame { MemoFrame }
import ./versions_view { Versions }

view ProofreadScreen(id: Text, edit store: Int = 0) at "/memos/{id}/proofread" in MemoFrame {
  live memo = await Server.memos.one(id)
  live all_stores = await Server.stores.list()
  live kept = await Server.details.list()
  live versions = proofreading.versions(@memo.draft, @all_stores)

  <Findings memo={@memo.draft} stores={@all_stores} details={@kept}/>
  if @versions.is_empty() {
    <p class="empty">"There's nothing to proofread, since no store would receive any of this."</p>
  } else {
    readers = @versions.sum(version => version.stores.size)
    <h2>
      "{@versions.size.with_noun("version", "versions")} for {readers.with_noun("store", "stores")}"
    </h2>
    <Versions versions={@versions} number={edit @store}/>
  }
}
