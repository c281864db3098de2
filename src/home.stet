// The first screen.
import server/backend { Staff }
import ./access
import ./memos { Signature }
import ./state { State }

pub data ListedMemo { key id: Text, title: Text, edited: Signature }

// The newest comes first.
export query memo_list(staff: Staff, db: State) -> List<ListedMemo> {
  access.memo_ids(db, staff).map(id => {
    found = memos.describe(db, staff, id)
    ListedMemo { id, title: found.draft.title, edited: found.edited }
  })
}
