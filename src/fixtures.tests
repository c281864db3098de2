// A small chain that the scenes share.
import calls { Edit, Seen }
import test_tabs { BrowserTab, css }
import time
import server/scenarios { TestClient, checkpoint, wait }
import ../share/chain { Fact, Store }
import ../share/examples { memo_of, named_store, only, plain_lines }
import ../share/memo { Memo }
import ../share/standing { Standing }
import ../share/time_limit { TimeLimit }
import ../share/wording { no_wording }
import ./details
import ./inbox { LetterId }
import ./managers
import ./memos { SeenDraft }
import ./people { invited }
import ./publishing
import ./stores

// Sets up four stores, and returns Ann, who is an author. Truro has no closing time.
pub fn open_chain() -> TestClient {
  (ann, _) = invited("ann", :author)
  ann.send(Server.details.add("Region", :choice, ["Scotland", "Wales", "England"]))
  ann.send(Server.details.add("Bakery", :yes_no, []))
  ann.send(Server.details.add("Closing time", :text, []))
  ann.send(Server.stores.add(named_store(1, "Leith", "Scotland", "Yes", "9pm")))
  ann.send(Server.stores.add(named_store(2, "Perth", "Scotland", "No", "9pm")))
  ann.send(Server.stores.add(named_store(3, "York", "England", "Yes", "10pm")))
  ann.send(Server.stores.add(named_store(4, "Truro", "England", "No", "")))
  ann
}

// Sets up Leith in the North and York in the South, which both close at 9pm, and returns Ann.
pub fn open_two_stores() -> TestClient {
  (ann, _) = invited("ann", :author)
  ann.send(Server.details.add("Region", :choice, ["North", "South"]))
  ann.send(Server.details.add("Closing time", :text, []))
  ann.send(Server.stores.add(named_store(1, "Leith", "North", closing_time: "9pm")))
  ann.send(Server.stores.add(named_store(2, "York", "South", closing_time: "9pm")))
  ann
}

pub fn remove_store(author: TestClient, number: Int) {
  author.send(Server.stores.remove(Seen.of(author.send(Server.stores.one(number)))))
}

pub fn set_detail(author: TestClient, number: Int, detail: Str, value: Str) {
  saved = author.send(Server.stores.one(number))
  facts = saved.facts.map(fact => if fact.detail == detail { Fact { ..fact, value } } else { fact })
  _ = author.send(Server.stores.update(number, Edit.of(saved, Store { ..saved, facts })))
}

// Returns the new draft's id.
pub fn write_memo(author: TestClient, draft: Memo) -> Text {
  id = author.send(Server.memos.create())
  rewrite(author, id, draft)
  id
}

pub fn rewrite(author: TestClient, id: Str, draft: Memo) {
  _ = author.send(Server.memos.save(id, Edit.of(author.send(Server.memos.one(id)).draft, draft)))
}

pub fn passage_texts(draft: Memo) -> List<Text> {
  draft.passages.map(passage => Text(passage.text))
}

// Returns the new manager, and their id.
pub fn manager_of(author: TestClient, number: Int, name: Str) -> (TestClient, Text) {
  (manager, id) = invited(name)
  move(author, id, number)
  (manager, id)
}

pub fn move(author: TestClient, manager_id: Str, number: Int?) {
  was = author.send(Server.managers.list()).first_where(it => it.id == manager_id)?.store
  _ = author.send(Server.managers.set_store(manager_id, Edit.of(was, number)))
}

pub fn publish(author: TestClient, id: Str) {
  draft = author.send(Server.memos.one(id)).draft
  author.send(Server.publishing.publish(Seen.of(SeenDraft { id, draft })))
}

pub fn archive(author: TestClient, id: Str) {
  published = author.send(Server.memos.one(id)).published else panic("it has to be published")
  author.send(Server.publishing.archive(id, Seen.of(published.by.at)))
}

// Of `open_chain`'s stores, Leith gets both passages, Perth the first, York the second, and Truro
// neither. It has no time limit.
pub fn two_part_memo(ovens: Str = "Ovens off.") -> Memo {
  memo_of("Hours", [
    (`Close at {Closing time}.`, [only("Region", ["Scotland"])]),
    (ovens, [only("Bakery", ["Yes"])]),
  ])
}

// Opens the memo, and returns the id of the letter that the manager is shown.
pub fn opened_id(manager: TestClient, memo_id: Str) -> LetterId {
  manager.send(Server.inbox.open(memo_id)).letter.id
}

// Acknowledges what the manager's store has now.
pub fn acknowledge(manager: TestClient, memo_id: Str) {
  manager.send(Server.inbox.acknowledge(opened_id(manager, memo_id)))
}

// Each block that's drawn in `within`, after its tag.
pub fn drawn(tab: BrowserTab, within: Str) -> List<Text> {
  tags: List<Text> = ["h3", "p", "li"]
  tags.flat_map(tag => tab.texts(css("{within} .letter {tag}")).map(text => "{tag}: {text}"))
}

// ## What a manager has of `two_part_memo`

// Returns Ann and the id of `two_part_memo`, which she has published.
pub fn with_two_parts_published() -> (TestClient, Text) {
  ann = open_chain()
  id = write_memo(ann, two_part_memo())
  publish(ann, id)
  (ann, id)
}

pub fn republish(author: TestClient, id: Str, ovens: Str) {
  rewrite(author, id, two_part_memo(ovens: ovens))
  publish(author, id)
}

// How a manager stands with the only memo.
pub fn current_standing(manager: TestClient) -> Standing {
  manager.send(Server.inbox.list()).rows.first()?.standing else :not_sent
}

// The lines that their store has now.
pub fn lines(manager: TestClient, id: Str) -> List<Text> {
  plain_lines(manager.send(Server.inbox.open(id)).letter.wording)
}

// The lines that they last acknowledged.
pub fn last_lines(manager: TestClient, id: Str) -> List<Text> {
  plain_lines(manager.send(Server.inbox.open(id)).last_acknowledged?.wording else no_wording)
}

// ## Time limits

pub fn hours(count: Int) -> TimeLimit { TimeLimit { count, unit: :hours } }

pub fn days(count: Int) -> TimeLimit { TimeLimit { count, unit: :days } }

pub fn timed_memo(title: Str, limit: TimeLimit?, text: Str = `Close at {Closing time}.`) -> Memo {
  Memo { ..memo_of(title, [(text, [])]), limit }
}

pub fn set_limit(author: TestClient, id: Str, limit: TimeLimit?) {
  rewrite(author, id, Memo { ..author.send(Server.memos.one(id)).draft, limit })
}

// Mo runs Leith in the North, and Yan runs York in the South. Ann publishes "Hours" to both at
// 09:00 on Monday, with a limit of 2 hours. Returns Ann, Mo, Yan and the memo's id.
pub fn hours_on_monday() -> (TestClient, TestClient, TestClient, Text) {
  ann = open_two_stores()
  (mo, yan) = (manager_of(ann, 1, "mo").0, manager_of(ann, 2, "yan").0)
  id = write_memo(ann, timed_memo("Hours", hours(2)))
  publish(ann, id)
  (ann, mo, yan, id)
}

pub fn server_time() -> Moment { Moment.epoch() + Duration.from_ms(checkpoint().at) }

const weekdays: List<Text> = ["Mon", "Tue", "Wed", "Thu", "Fri", "Sat", "Sun"]

fn monday() -> Moment { time.parse("2027-03-01T00:00:00Z") else panic("it's a time") }

// A time in a scene's first week, such as "Mon 09:30".
pub fn clock_face(at: Moment) -> Text {
  minutes = (at - monday()) / 1m
  "{weekdays[minutes / 1_440]} {(minutes / 60 % 24).zero_pad(2)}:{(minutes % 60).zero_pad(2)}"
}

pub fn wait_until(face: Str) {
  day = weekdays.find(face[..3]) else panic("it begins with a day")
  until = time.parse("2027-03-0{day + 1}T{face[4..]}:00Z") else panic("it ends with a time")
  expect until > server_time()
  wait(until - server_time())
}
