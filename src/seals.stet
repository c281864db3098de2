// A seal shows that the server gave one letter's words to one manager. It's a signature, so opening
// a memo saves nothing, and a letter can be sealed however long ago it was sent.
part of state

// Only the first start makes a key, so a seal lasts through a restart.
pub fn add_seal_key() {
  if database.state().seal_key is not none { return }
  database.change(rules.no_caller(), (db, _) => {
    if db.seal_key is none { db.seal_key = reveal clock.random_key() }
  })
}

// It covers the words, since after a backup is restored an edition may be sent again with others.
pub fn State.seal(
  self,
  manager_id: Str,
  memo_id: Str,
  store: Int,
  edition: Int,
  wording: Wording,
) -> Text {
  key = @seal_key else panic("main adds it before it serves")
  words = codec.hex(sha256.sha256(json.encode(wording)))

  // Only the memo's id could have a space, and it's last, so no two letters are named alike.
  codec.hex(sha256.hmac(key, "{manager_id} {store} {edition} {words} {memo_id}").to_send())
}
