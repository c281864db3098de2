// What the server saves, and the rules that it follows. Rows are held in memory, and each change is
// synced to a log on disk before the reply is sent.
import server/members
import server/private_rows { Private }
import server/saved_state
import server/store { Table, Tables }
import ../share/chain { Detail, Store }
import ../share/memo { Memo }
import ./roles { Role }

// A form shows the message that follows each `where`.
pub type UserName = Text
  where not it.is_blank() and it.char_count() <= 100, "Enter a name of up to 100 characters."

// The owner of the private rows that no manager may read.
pub const head_office = "head office"

pub data SavedDraft { memo: Memo, editor_id: Text, edited_at: Moment }

pub type State {
  pub names: Table<Text, UserName> = Table(),  // by user id
  pub details: Table<Text, Detail> = Table(),  // by name
  pub stores: Table<Int, Store> = Table(),  // by number
  pub assignments: Table<Text, Int> = Table(),  // the store's number, by its manager's id
  pub drafts: Table<Text, Private<SavedDraft>> = Table(),  // by memo id
}

pub State is Tables

pub const database = saved_state.Database<State>.new()

// Users sign in with an email address that they've shown is theirs. Their session is in a cookie.
pub const store_options: saved_state.Options = saved_state.Options {
  members: members.Options {
    token_transport: :cookie,
    names: :confirmed_emails,
    // This lets one admin remove another who has left.
    top_role: Role.admin.rank(),
  },
}

pub State is saved_state.Stored {
  keeps_members = true
  keeps_jobs = true
  staff_role = Role.author.rank()  // The lowest rank for an export that takes `Staff`.

  // This runs after every change, whichever mutation or job made it. If a rule is broken, nothing
  // is saved.
  fn rules(before: State, after: State, edit tx: saved_state.Tx) {
    State { names, details, stores, assignments, drafts } = after
    is_head_office = roles.is_head_office(tx.role)

    only_own_name = names.all_changes(before.names, (member_id, _, _) => member_id == tx.user_id)
    tx.guard_rule("only head office can set someone else's name", only_own_name or is_head_office)

    same_chain = stores.all_changes(before.stores, (_, _, _) => false)
      and details.all_changes(before.details, (_, _, _) => false)
      and assignments.all_changes(before.assignments, (_, _, _) => false)
    kept_chain = tx.keeps_rule(
      "only head office changes the stores and who runs them",
      is_head_office or same_chain,
    )
    proved require kept_chain

    same_memos = drafts.all_changes(before.drafts, (_, _, _) => false)
    kept_memos = tx.keeps_rule("only head office changes a memo", is_head_office or same_memos)
    proved require kept_memos
  }
}
