// The first screen.
import server/backend { Staff }
import ./access
import ./memos { Signature }
import ./state { State }

pub data ListedMemo { key id: Text, title: Text, edited: Signature }

// The newest memo comes first.
pub data MemoList { memos: List<ListedMemo>, may_load_sample: Bool }

export query memo_list(staff: Staff, db: State) -> MemoList {
  listed = access.memo_ids(db, staff).map(id => {
    found = memos.describe(db, staff, id)
    ListedMemo { id, title: found.draft.title, edited: found.edited }
  })

  MemoList { memos: listed, may_load_sample: access.is_unused(db, staff) }
}
