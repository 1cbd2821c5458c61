// Friendships, and the requests that lead to them.
import error
import server/saved_state { Tx }
import server/store { Page }
import ./blocks { Blocks }

const max_friends = 5_000

// Requests that a member receives aren't limited, or fake accounts could use up their room.
const max_requests_sent = 1_000

data RequestIndexes { asked: store.Index<Text> }

RequestIndexes is store.Indexes<(Text, Text), Moment> {
  fn add_keys(edit self, key: (Text, Text), _asked_at: Moment) { @asked.add(key.1) }
}

pub type Friends {
  // When each was made, by who asked and whom they asked.
  requests: store.Table<(Text, Text), Moment, store.InMemory, RequestIndexes> = store.Table(),
  // When each friendship began. It has a row in each direction, so a member's are all together.
  links: store.Table<(Text, Text), Moment> = store.Table(),
}

pub Friends is store.Tables

pub fn Friends.new() -> Friends { Friends {} }

pub fn Friends.are_friends(self, one: Str, other: Str) -> Bool { @links.has((one, other)) }

pub fn Friends.has_asked(self, member: Str, other: Str) -> Bool { @requests.has((member, other)) }

pub fn Friends.of(self, member: Str) -> List<Text> {
  @links.all().under(member).keys().map(((_, friend)) => friend)
}

pub fn Friends.count_of(self, member: Str) -> Int { @links.count_under(member) }

// How someone else stands to a member. An incoming request is one that the member has received.
pub type Relation = friend | incoming | outgoing

// Returns a page of the ids of those who stand that way to `member`. It leaves out the requests of
// those whom they block.
pub fn Friends.page(
  self,
  member: Str,
  relation: Relation,
  blocks: Blocks,
  cursor: Str,
  limit: Int,
) -> Page<Text> {
  match relation {
    :friend => @links.all().under(member).page(cursor, limit, ((_, friend), _) => friend)
    :outgoing => @requests.all().under(member).page(cursor, limit, ((_, asked), _) => asked)
    :incoming => @requests
      .all_with_key(it => it.asked, member).page<Text>(cursor, limit, ((asker, _), _) => {
        if blocks.has(member, asker) { none } else { asker }
      })
  }
}

// Asks `other` for a friendship, which begins at once if they've asked too.
pub fn Friends.ask(edit self, tx: Tx, other: Str) -> Relation {
  member = tx.user_id
  if other == member {
    fail error.bad_request("you can't befriend yourself", code: "yourself")
  }

  if @are_friends(member, other) { return :friend }
  if @requests.has((member, other)) { return :outgoing }

  if not @requests.has((other, member)) {
    if @requests.count_under(member) >= max_requests_sent {
      fail error.conflict("too many of your requests are waiting", code: "too_many_requests")
    }

    @requests.insert((member, other), tx.now)
    return :outgoing
  }

  if @links.count_under(member) >= max_friends or @links.count_under(other) >= max_friends {
    fail error.conflict("one of you has too many friends", code: "too_many_friends")
  }

  @requests.remove((other, member))
  @links.put((member, other), tx.now)
  @links.put((other, member), tx.now)
  :friend
}

// Ends a friendship with `other`, or withdraws or declines a request.
pub fn Friends.end(edit self, tx: Tx, other: Str) {
  is_asked = @requests.has((tx.user_id, other)) or @requests.has((other, tx.user_id))
  if not is_asked and not @are_friends(tx.user_id, other) { fail error.not_found() }

  @requests.remove((other, tx.user_id))
  @withdraw(tx, other)
}

// Ends any friendship with `other`, and withdraws any request to them. Their own request stays.
pub fn Friends.withdraw(edit self, tx: Tx, other: Str) {
  claim every key: (Text, Text) {
    is_own = key == (tx.user_id, other)
    is_theirs = key == (other, tx.user_id)
    @requests.row(key) == if is_own { none } else { (old @requests).row(key) }
      and @links.row(key) == if is_own or is_theirs { none } else { (old @links).row(key) }
  }

  @requests.remove((tx.user_id, other))
  @links.remove((tx.user_id, other))
  @links.remove((other, tx.user_id))
}

// ## Rules

// Whether `rule` is true of each member whose request to another, or friendship, has changed.
pub fn Friends.all_changed(self, before: Friends, rule: fn(Str, Str) -> Bool) -> Bool {
  @requests.all_changes(before.requests, ((asker, asked), _, _) => rule(asker, asked))
    and @links.all_changes(before.links, ((one, other), _, _) => rule(one, other))
}

// A member asks only in their own name, and can only begin a friendship that the other has asked
// for. Either of the two can end a friendship or a request.
pub fn Friends.has_consent(self, before: Friends, member: Str) -> Bool {
  own_requests = @requests.all_changes(before.requests, ((asker, asked), _, request) => {
    asker == member or (asked == member and request is none)
  })

  agreed_links = @links.all_changes(before.links, ((one, other), _, link) => {
    is_agreed = (one == member and (link is none or before.requests.has((other, one))))
      or (other == member and (link is none or before.requests.has((one, other))))
    is_agreed and @links.has((other, one)) == (link is not none)
  })

  own_requests and agreed_links
}
