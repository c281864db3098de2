// Where an author reads each version of a draft, and publishes it.
import ../../share/proofreading
import ../../src/details
import ../../src/memos
import ../../src/publishing
import ../../src/stores
import ./findings { Findings }
import ./memo_frame { MemoFrame }
import ./publish_panel { PublishPanel }
import ./versions_view { Versions }

view ProofreadScreen(id: Text, edit store: Int = 0) at "/memos/{id}/proofread" in MemoFrame {
  live memo = await Server.memos.one(id)
  live all_stores = await Server.stores.list()
  live kept = await Server.details.list()
  live changed = await Server.publishing.changed_stores(id)
  live obstacle = proofreading.obstacle(@memo.draft, @all_stores, @kept)
  live published = if @memo.stage is :edited { @memo.published?.memo } else { none }
  live versions = proofreading.versions(@memo.draft, @all_stores)

  <PublishPanel memo={@memo} obstacle={@obstacle} changed={@changed}/>
  <Findings memo_id={id} memo={@memo.draft} stores={@all_stores} details={@kept}/>
  if @versions.is_empty() {
    <p class="empty">"There's nothing to proofread, since no store would receive any of this."</p>
  } else {
    readers = @versions.sum(version => version.stores.size)
    <h2>
      "{@versions.size.with_noun("version", "versions")} for {readers.with_noun("store", "stores")}"
    </h2>
    <Versions versions={@versions} published={@published} number={edit @store}/>
  }
}
