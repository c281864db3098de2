// What the server saves. Rows are held in memory, and each change is synced to a log on disk before
// the reply is sent. rules.stet has what every change has to follow.
part clock_claims
part clocks
part on_record
part rules
part seals
part upgrades
part validity

import clock
import codec
import json
import sha256
import server/backend { Now }
import server/members
import server/private_rows { Private, Reader }
import server/rules
import server/saved_state
import server/store { Due, InMemory, Index, Indexes, Row, SavedKey, Table, Tables }
import ../share/chain { Detail, Store, as_read, has_bracket }
import ../share/memo { Memo }
import ../share/wording { Wording, no_wording, read_mark, wording_for }
import ./access
import ./numbering { has_no_gaps }
import ./roles { Role }

// A form shows the message that follows each `where`.
pub type UserName = Text
  where not it.is_blank() and it.char_count() <= 100, "Enter a name of up to 100 characters."

// The owner of the private rows that no manager may read.
pub const head_office = "head office"

pub data SavedDraft { memo: Memo, editor_id: Text, edited_at: Moment }

// A memo as it was last published. It's in force until it's archived.
pub data Publication {
  memo: Private<Memo>,
  publisher_id: Text,
  published_at: Moment,
  is_archived: Bool = false,
}

// The words that one store was sent. They're `no_wording` if the memo has stopped applying to it.
pub data Letter { wording: Wording, sent_at: Moment } where wording.is_filled()

// A letter belongs to its store, and so to whoever manages that at the time.
pub fn store_as_owner(number: Int) -> Text { "store {number}" }

// The words that a manager acknowledged, and which of their store's letters had them.
pub data Acknowledgment {
  store: Int,
  edition: Int,
  wording: Wording,
  at: Moment,
  is_late: Bool = false,
}

// When a manager's time to acknowledge a memo runs out, and whether its email has been queued.
pub data Deadline { at: Moment, is_chased: Bool = false }

pub fn Deadline.has_passed(self, now: Moment) -> Bool { now >= @at }

pub data DeadlineIndexes { unchased: Due }

pub DeadlineIndexes is Indexes<(Text, Text), Private<Deadline>> {
  fn add_keys(edit self, _clock: (Text, Text), stored: Private<Deadline>) {
    deadline = stored.read_for_index(@unchased)
    if not deadline.is_chased { @unchased.add(deadline.at) }
  }
}

pub data AssignmentIndexes { store: Index<Int> }

pub AssignmentIndexes is Indexes<Text, Int> {
  fn add_keys(edit self, _manager_id: Text, number: Int) { @store.add(number) }
}

pub type State {
  pub names: Table<Text, UserName> = Table(),  // by user id
  pub details: Table<Text, Detail> = Table(),  // by name
  pub stores: Table<Int, Store> = Table(),     // by number

  // The store's number, by its manager's id.
  pub assignments: Table<Text, Int, InMemory, AssignmentIndexes> = Table(),

  pub drafts: Table<Text, Private<SavedDraft>> = Table(),  // by memo id
  pub publications: Table<Text, Publication> = Table(),    // by memo id

  // By memo id, store number and edition. Each store's editions of a memo count up from 1.
  pub letters: Table<(Text, Int, Int), Private<Letter>> = Table(),

  // By memo id, manager's id and a count from 1. Each belongs to its manager.
  pub acknowledgments: Table<(Text, Text, Int), Private<Acknowledgment>> = Table(),

  // By memo id and manager's id. Each belongs to its manager, and clocks.stet keeps them.
  pub deadlines: Table<(Text, Text), Private<Deadline>, InMemory, DeadlineIndexes> = Table(),

  // Whoever has this can make up a seal, so it never leaves this module.
  seal_key: [u8; 32]? = none,
}

pub State is Tables

// Returns 0 if the store has never been sent the memo.
pub fn State.latest_edition(self, memo_id: Str, store: Int) -> Int {
  claim if @is_valid() {
    every edition: Int {
      if @letters.row((memo_id, store, edition)) is not none {
        1 <= edition <= result and @letters.row((memo_id, store, result)) is not none
      }
    }
  }

  @letters.count_under((memo_id, store))
}

pub fn State.latest_letter(self, memo_id: Str, store: Int) -> Private<Letter>? {
  @letters.get((memo_id, store, @latest_edition(memo_id, store)))
}

pub fn State.latest_acknowledgment(
  self,
  memo_id: Str,
  manager_id: Str,
) -> Private<Acknowledgment>? {
  @acknowledgments.get((memo_id, manager_id, @acknowledgments.count_under((memo_id, manager_id))))
}

pub const database = saved_state.Database<State>.new()

// Users sign in with an email address that they've shown is theirs. Their session is in a cookie.
pub const store_options: saved_state.Options = saved_state.Options {
  members: members.Options {
    token_transport: :cookie,
    names: :confirmed_emails,
    // This lets one admin remove another who has left.
    top_role: Role.admin.rank(),
  },
}
