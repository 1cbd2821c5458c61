// Who has asked to be whose friend.
import error
import server/saved_state { Tx }
import server/store

data RequestIndexes { asked: store.Index<Text> }

RequestIndexes is store.Indexes<(Text, Text), Moment> {
  fn add_keys(edit self, key: (Text, Text), _asked_at: Moment) { @asked.add(key.1) }
}

pub type Friends {
  // When each was made, by who asked and whom they asked.
  requests: store.Table<(Text, Text), Moment, store.InMemory, RequestIndexes> = store.Table(),
}

pub Friends is store.Tables

pub fn Friends.new() -> Friends { Friends {} }

pub fn Friends.ask(edit self, tx: Tx, other: Str) {
  if other == tx.user_id {
    fail error.bad_request("you can't befriend yourself", code: "yourself")
  }

  if not @requests.has((tx.user_id, other)) { @requests.insert((tx.user_id, other), tx.now) }
}

pub fn Friends.only_asks_as(self, before: Friends, member: Str) -> Bool {
  @requests.all_changes(before.requests, ((asker, _), _, _) => asker == member)
}
