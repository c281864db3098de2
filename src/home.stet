// Head office's list of memos.
import server/backend { Staff }
import ../share/stage { Stage }
import ./access
import ./memos { Signature }
import ./state { State }
import ./tracking { Progress }

// `progress` is none unless the memo is in force.
pub data ListedMemo {
  key id: Text,
  title: Text,
  stage: Stage,
  edited: Signature,
  published: Signature?,
  progress: Progress?,
}

// The newest memo comes first.
pub data MemoList { memos: List<ListedMemo>, may_load_sample: Bool }

export query memo_list(staff: Staff, db: State) -> MemoList {
  stores = tracking.staffing(db, staff)
  listed = access.memo_ids(db, staff).map(id => {
    it = memos.describe(db, staff, id)
    progress = if it.stage.is_in_force() {
      some(tracking.progress_of(tracking.current_recipients(db, staff, id, stores)))
    } else {
      none
    }

    ListedMemo {
      id,
      title: it.draft.title,
      stage: it.stage,
      edited: it.edited,
      published: it.published?.by,
      progress,
    }
  })

  MemoList { memos: listed, may_load_sample: access.is_unused(db, staff) }
}
