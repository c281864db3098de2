// Acknowledging after a backup has been restored.
import random
import test_tabs { css, role }
import server/scenarios { TestClient, becomes_true, send_sigterm, start, wait }
import ../share/examples { memo_of, plain_lines }
import ../share/memo { Memo }
import ../share/wording { Wording }
import ./fixtures { manager_of, open_two_stores, publish, rewrite, write_memo }
import ./inbox
import ./main { play }
import ./tracking

with scenarios

const data_files: List<Text> = ["data/state.0", "data/state.1", "data/state.end"]

data Backup { files: List<List<u8>> }

fn back_up() -> Backup {
  send_sigterm()
  files = data_files.map(path => scenarios.read_file_bytes(path) else panic("the store has it"))
  start([])
  Backup { files }
}

fn Backup.restore(self) {
  send_sigterm()
  for at, path in data_files { scenarios.write_file(path, @files[at]) }
  start([])
}

fn recall(words: Str) -> Memo { memo_of("Recall", [(words, [])]) }

fn publish_recall(author: TestClient, id: Str, words: Str) {
  rewrite(author, id, recall(words))
  publish(author, id)
}

// The oldest comes first.
fn on_record(author: TestClient, id: Str, manager_id: Str) -> List<Text> {
  author.send(Server.tracking.record(id, manager_id))
    .reversed()
    .flat_map(it => plain_lines(it.wording))
}

fn anyone_has_new_words(author: TestClient, id: Str) -> Bool {
  author.send(Server.tracking.recipients(id)).any(it => it.status.has_new_words())
}

test "words that a restore has lost can't be acknowledged, though they can after a restart"
    with test_tabs {
  is_restored = each(true, false)
  play(() => {
    ann = open_two_stores()
    ((mo, mo_id), id) = (manager_of(ann, 1, "mo"), write_memo(ann, recall("Withdraw batch 41.")))
    publish(ann, id)
    backup = back_up()
    (lost, current) = ("Withdraw batch 42.", "Withdraw batches 42 and 43.")
    publish_recall(ann, id, lost)
    tab = mo.open_tab("/read/{id}")
    if is_restored { backup.restore() } else { start([]) }
    publish_recall(ann, id, current)
    expect becomes_true(1m, () => tab.is_visible("Show the new wording"))
    expect tab.texts(css("article p")) == [lost]
    wait(1s)
    tab.click("Acknowledge")
    earlier: List<Text> = if is_restored { [] } else { [lost] }
    expect on_record(ann, id, mo_id) == earlier and anyone_has_new_words(ann, id)
    expect tab.count(role(:alert), showing: "nothing was recorded")
      == if is_restored { 1 } else { 0 }

    tab.click("Show the new wording")
    expect tab.texts(css("article p")) == [current]
    wait(1s)
    tab.click("Acknowledge")
    expect on_record(ann, id, mo_id) == earlier + [current] and not anyone_has_new_words(ann, id)
  })
}

// The words differ from each other in just the title, a line's kind or its text.
const recalls = [
  memo_of("Recall", [("Batch 41", [])]),
  memo_of("Urgent", [("Batch 41", [])]),
  memo_of("Recall", [("- Batch 41", [])]),
  memo_of("Recall", [("Batch 42", [])]),
]

// What the saved data should have: each wording that Leith has been sent, and Mo's record.
data Saved { sent: List<Wording>, record: List<Wording> = [] }

test "whatever is published or restored, the record gets the words on the screen or nothing" {
  set_time_limit(2m)
  seed = each(0..6)
  play(() => {
    ann = open_two_stores()
    ((mo, mo_id), id) = (manager_of(ann, 1, "mo"), write_memo(ann, recalls[0]))
    publish(ann, id)
    var rng = random.new(u64(seed)), screen = mo.send(Server.inbox.open(id)).letter
    var saved = Saved { sent: [copy screen.wording] }, is_restored_since = false
    var backups: List<(Backup, Saved)> = [(back_up(), copy saved)]
    for _ in 0..60 {
      match rng.below(10) {
        0..=2 => {
          rewrite(ann, id, recalls[rng.below(recalls.size)])
          publish(ann, id)
          saved.sent.push(mo.send(Server.inbox.open(id)).letter.wording)
        }
        3 => backups.push((back_up(), copy saved))
        4 | 5 => {
          (backup, then) = backups[rng.below(backups.size)]
          backup.restore()
          saved = copy then
          is_restored_since = true
        }
        6 => {
          screen = mo.send(Server.inbox.open(id)).letter
          is_restored_since = false
        }
        else => if mo.send(Server.inbox.acknowledge(screen.id)) fails _ {
          expect is_restored_since
        } else {
          expect saved.sent.has(screen.wording)
          if saved.record.last() != screen.wording { saved.record.push(screen.wording) }
        }
      }

      expect ann.send(Server.tracking.record(id, mo_id)).reversed().map(it => copy it.wording)
        == saved.record
      expect anyone_has_new_words(ann, id) == (saved.record.last() != saved.sent.last())
    }
  })
}
