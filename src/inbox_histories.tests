// Random histories of publishing, opening and acknowledging, each compared with a plain model.
import random
import server/scenarios { TestClient }
import ../share/examples { memo_of }
import ../share/memo { Memo }
import ../share/wording { Wording }
import ./fixtures {
  current_standing, last_lines, lines, manager_of, move, open_two_stores, opened_id, publish,
  republish, rewrite, set_detail, two_part_memo, with_two_parts_published, write_memo,
}
import ./inbox { LetterId, ShownLetter }
import ./main { play }
import ./tracking

with scenarios

// ## Being asked

// Mo manages Leith, which has a bakery, or Perth, which doesn't. Each Bool picks one of two values.
type Step =
  | edit_draft(is_on: Bool)
  | publish_draft
  | set_closing_time(is_late: Bool)
  | move_mo(to_leith: Bool)
  | open_memo
  | press_acknowledge

// A scene's generated inputs are too few and short to get far, so the steps come from a seed.
fn random_steps(seed: Int) -> List<Step> {
  var rng = random.new(u64(seed)), steps = List<Step>()
  for _ in 0..80 {
    choice = rng.below(2) == 0
    steps.push(match rng.below(6) {
      0 => :edit_draft(choice)
      1 => :publish_draft
      2 => :set_closing_time(choice)
      3 => :move_mo(choice)
      4 => :open_memo
      else => :press_acknowledge
    })
  }

  steps
}

// The brief's rules, with none of the app's code. `screen` has the store and the lines that Mo saw.
data Model {
  draft: Text = "Ovens off.",
  published: Text = "Ovens off.",
  leith_closes: Text = "9pm",
  store: Int = 1,
  screen: (Int, List<Text>)? = none,
  acknowledged: List<Text> = [],
}

fn Model.text(self) -> List<Text> {
  if @store == 1 { ["Close at {@leith_closes}.", copy @published] } else { ["Close at 9pm."] }
}

test "whatever happens, Mo is asked exactly when the text differs from what was on screen" {
  set_time_limit(2m)
  steps = random_steps(each(0..6))
  play(() => {
    (ann, id) = with_two_parts_published()
    (mo, mo_id) = manager_of(ann, 1, "mo")
    var model = Model {}, shown: LetterId? = none
    for step in steps {
      match step {
        :edit_draft(is_on) => {
          model.draft = if is_on { "Ovens on." } else { "Ovens off." }
          rewrite(ann, id, two_part_memo(ovens: model.draft))
        }
        :publish_draft => {
          model.published = copy model.draft
          publish(ann, id)
        }
        :set_closing_time(is_late) => {
          model.leith_closes = if is_late { "11pm" } else { "9pm" }
          set_detail(ann, 1, "Closing time", model.leith_closes)
        }
        :move_mo(to_leith) => {
          model.store = if to_leith { 1 } else { 2 }
          move(ann, mo_id, model.store)
        }
        :open_memo => {
          model.screen = (model.store, model.text())
          shown = opened_id(mo, id)
        }
        :press_acknowledge => if shown is some(letter_id) and model.screen is some((store, seen)) {
          is_refused = mo.send(Server.inbox.acknowledge(letter_id)) fails _
          expect is_refused == (store != model.store)
          if not is_refused { model.acknowledged = copy seen }
        }
      }

      differs = model.text() != model.acknowledged
      expect lines(mo, id) == model.text() and last_lines(mo, id) == model.acknowledged
      expect current_standing(mo).has_new_words() == differs
      expect ann.send(Server.tracking.recipients(id)).any(it => it.status.has_new_words())
        == differs
    }
  })
}

// ## The size of the record

// Every acknowledgment is kept for ever with its words, so only head office may decide how many
// there can be. A letter may need two: its own, and one to get back from it to the current words.
test "whatever a manager sends, each letter that they opened goes on record, and the record stays small" {
  seed = each(0..4)
  play(() => {
    (ann, memo_id) = with_two_parts_published()
    (mo, mo_id) = manager_of(ann, 1, "mo")
    var rng = random.new(u64(seed)), sent: List<Text> = ["Ovens off."], named = Set<Text>()
    var opened: List<LetterId> = [opened_id(mo, memo_id)]
    for step in 1..=60 {
      if step % 15 == 0 {
        sent.push("Ovens at {step}.")
        republish(ann, memo_id, "Ovens at {step}.")
        opened.push(opened_id(mo, memo_id))
      }

      edition = 1 + rng.below(sent.size)
      _ = mo.post_call(Server.inbox.acknowledge(opened[edition - 1]))
      _ = named.add(sent[edition - 1])
      record =
        ann.send(Server.tracking.record(memo_id, mo_id)).map(it => copy it.wording.lines[1].text)
      expect Set.of(record) == named and record.size <= 2 * sent.size
      if edition == sent.size { expect current_standing(mo) is :acknowledged }
    }
  })
}

// ## Made-up calls

// A manager, with each letter that the server has shown them.
data Snooper { client: TestClient, id: Text, store: Int = 1, shown: List<ShownLetter> = [] }

fn Snooper.look(edit self, memo_id: Str) {
  letter = @client.send(Server.inbox.open(memo_id)).letter
  if not @shown.has(letter) { @shown.push(letter) }
}

fn Snooper.was_shown(self, memo_id: Str, wording: Wording) -> Bool {
  @shown.any(letter => letter.id.memo_id == memo_id and letter.wording == wording)
}

fn news(day: Int) -> Memo { memo_of("News", [("Day {day} at \{Store name}.", [])]) }

// No two letters have the same words. A call is made up from any id that either manager was given.
test "whatever a manager makes up, they read and acknowledge only what they were shown" {
  set_time_limit(2m)
  seed = each(0..4)
  play(() => {
    ann = open_two_stores()
    memo_ids = [write_memo(ann, news(-1)), write_memo(ann, news(0))]
    for id in memo_ids { publish(ann, id) }
    var rng = random.new(u64(seed)), team = List<Snooper>(), given = List<LetterId>()
    for name in ["mo", "pat"] {
      (client, id) = manager_of(ann, 1, name)
      team.push(Snooper { client, id })
    }

    for step in 1..=70 {
      memo_id = memo_ids[rng.below(2)]
      edit it = team[rng.below(2)]
      match if step <= 3 { 2 } else { rng.below(10) } {
        0 | 1 => {
          rewrite(ann, memo_id, news(step))
          publish(ann, memo_id)
        }
        2 | 3 => {
          it.look(memo_id)
          given.append(it.shown.map(letter => copy letter.id).filter(id => not given.has(id)))
        }
        4 => {
          it.store = 3 - it.store
          move(ann, it.id, it.store)
        }
        else => {
          var id = copy given[rng.below(given.size)]
          if rng.below(2) == 0 { id.edition = rng.below(6) }
          if rng.below(2) == 0 { id.memo_id = copy memo_id }
          if rng.below(2) == 0 { id.store = it.store }
          reply = it.client.post_call(Server.inbox.acknowledge(id))
          never_sent = it.client.post_call(Server.inbox.acknowledge(LetterId { ..id, edition: 99 }))
          is_turned_away = reply.status() == never_sent.status() and reply.body == never_sent.body
          expect is_turned_away == (id.store != it.store or not it.shown.any(own => own.id == id))
        }
      }

      for id in memo_ids {
        for entry in ann.send(Server.tracking.record(id, it.id)) {
          expect it.was_shown(id, entry.wording)
        }
      }
    }
  })
}
