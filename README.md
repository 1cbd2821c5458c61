# Strangers at the Inbox
An HTTP private messaging service where a crowd of fake accounts gains little. Each friendship has
three units of trust. A first message to a stranger reserves one on every friendship of a path
between them, and goes to their inbox. If no path has room, it waits in their requests. Accepting,
answering or declining it frees the units. A report, or silence, leaves them tied up for 90 days
from sending.

NOTES.md has the rules that must always hold, and the finer ones.

## Running it
```sh
stet build
MODERATOR_NAME=mod MODERATOR_PASSWORD='choose a long one' tmp/main
```
It listens on `HOST` and `PORT` (127.0.0.1:8080), and keeps its data in the folder `DATA` (data).
To serve it under a domain name, list that in `HOSTS`, put a proxy with TLS in front, and set
`STET_BEHIND_PROXY=https`. Without that, everyone shares one address's 600 sign-ups an hour.

Here Ann writes to Cy, who is a friend of her friend Bo:
```sh
url=http://127.0.0.1:8080
sign_up() { curl -s $url/join -d "name=$1&password=$1+long+password" | sed 's/.*"token":"\([^"]*\)".*/\1/'; }
call() { curl -s -H "authorization: Bearer $1" -X $2 "$url$3" -H 'content-type: application/json' -d "$4"; echo; }
ann=$(sign_up ann) bo=$(sign_up bo) cy=$(sign_up cy)
call $ann PUT /friends/bo; call $bo PUT /friends/ann
call $cy PUT /friends/bo; call $bo PUT /friends/cy
call $ann POST /conversations/cy/messages '{"text":"Hello from a friend of Bo"}'
call $cy GET /conversations
call $cy POST /conversations/ann/accept
```

| Route | What it does |
|-|-|
| `POST /join`, `POST /login` | Take a `name` and a `password`, and return a bearer `token` |
| `POST /logout` | Ends the session |
| `POST /logout-all` | Ends all of the account's sessions, and needs no password. If a token is stolen, do this, log in again, and change the password a minute later |
| `POST /password` | Takes an `old_password` and a `new_password`, ends all of the account's sessions, and returns a new `token` |
| `PUT /friends/:name` | Asks for a friendship, which begins once both have asked |
| `DELETE /friends/:name` | Ends a friendship, or withdraws or declines a request |
| `GET /friends?relation=` | Lists `friend` (the default), `incoming` or `outgoing` |
| `PUT /blocks/:name` | Blocks a member. `DELETE` unblocks them |
| `GET /blocks` | Lists whom the caller blocks |
| `POST /conversations/:name/messages` | Sends a `text` of up to 4,000 characters |
| `GET /conversations/:name/messages` | Lists the messages, newest first |
| `GET /conversations?folder=` | Lists `inbox` (the default), `requests`, `sent`, `declined`, `spam` or `blocked` |
| `POST /conversations/:name/accept` | Accepts a stranger's first message |
| `POST /conversations/:name/decline` | Declines it. Both members then see `is_declined` on its row |
| `POST /requests/clear` | Moves everything in `requests` to `declined`, and returns how many as `cleared`. The senders aren't told |
| `PUT /conversations/:name/report` | Reports it as spam. `DELETE` withdraws the report |
| `GET /moderation/shortages?member=` | For moderators: the friendships that have held back the most messages, or just one member's |
| `GET /healthz` | Says whether the server is ready |

A list takes a `limit` of up to 200 (50 by default), and `from`, which is the last page's `next`. A
page of long messages may end early. A write can be retried safely with an `idempotency-key` header.

A crowd of fake accounts can fill the top of the moderators' list with its own friendships, since no
order can tell fakes from real members. So when someone complains, look them up with `member=name`.

### Decline, clear, report or block?
- **Decline** an honest first message that you don't want. Its units come free at once, for your
  friendships and everyone else's on its path. The sender sees that you declined, and can't write
  again unless you accept, answer or become friends. It moves to `declined`.
- **Clear** your requests when a crowd has buried them, once you've accepted the few that you want.
  One call moves all the rest to `declined`, where you can still read, accept, answer, decline or
  report each, or block its sender. Unlike a decline, it's silent, so `is_declined` stays false. It
  frees no units, since a request holds none, and moderators don't see it. Later requests stay until
  you deal with them, and friend requests aren't touched.
- **Report** spam, and don't decline it first, since that would give its sender room to send more. A
  report keeps the units tied up for the rest of the 90 days, and moderators see it in their counts.
  The sender isn't told. It moves to `spam`. You can report a declined message too, but that ties
  up nothing.
- **Block** someone whom you don't want to hear from at all, even a friend. It ends the friendship
  and withdraws your request. Their requests are hidden, and your conversation is only in `blocked`,
  where their messages still arrive. They aren't told, and nor are moderators, so report spam as
  well. A block frees no units, so to free them, decline first. Until you unblock them, you get 409
  `blocked_by_you` if you write, accept, decline or ask for their friendship. Unblocking doesn't
  bring a friendship back. You can block 5,000 members.

### When a search gets no turn
A first message is never refused because of its search for a path. A search is *long* if it reads
more than 10,000 names from lists of friends, and long ones run one at a time. One is given up if it
finds 64 of them running or queued, has no turn within 20 seconds, hasn't ended after 24, or needs
over 240 MiB. Its message then gets the usual 201, and waits in requests. It holds no units, and
adds nothing to the moderators' counts. So during a flood, an honest message may land there though
it had a path, and a crowd nearby can make its search long.

A short search still finds its path. It takes a turn too if it reads over 1,000 names, or if another
message took its path meanwhile, but those queues have room for all, and it waits for up to nine
minutes. So messages that are sent at once fill every path that has room, while other requests go
first. Have a proxy wait that long for a send, or its own timeout could show that a search queued.

### Watching the disk
Each member can send 600 messages an hour, and has an allowance of 1,000,000 bytes of text in UTF-8,
which comes back evenly over 24 hours. A message past either limit gets 429 `too_many`, with
`retry-after`. Both start afresh at a restart.

That slows a crowd, and can't stop one. An account can store 2 MB of text on its first day, and 1 MB
a day from then on. One address can sign up 600 accounts an hour, and no message is ever deleted.
The allowance doesn't count what's stored beside each text, nor accounts, friendships and blocks. So
watch the free space under `DATA`, the server's memory and the rate of sign-ups, and block a crowd's
addresses at the proxy. A full disk stops everyone's messages.

### Replacing a moderator
`MODERATOR_PASSWORD` is only a new moderator's first password, and changing the setting later does
nothing. A moderator changes theirs with `POST /password`. A new `MODERATOR_NAME` adds a moderator
beside the old one, so to replace one, restart with:
```sh
REMOVE_MODERATOR=mod MODERATOR_NAME=mod2 MODERATOR_PASSWORD='another long one' tmp/main
```
Before any request is served, `mod` is shut out for good, whatever `MODERATOR_NAME` says then or
later. Their tokens get 401, their password gets 403, and the name stays taken. Their friendships,
conversations and reserved units stay as they are. `REMOVE_MODERATOR` can then be left set or
dropped. If the new name is taken, the server only logs a warning, so check that `mod2` can log in.

## What's proved
The proofs take the library's store and sign-in on trust, and say nothing of a request that panics.
Two gaps run through all of them:
- **Folders.** It's proved that a stranger's unanswered message is only in an inbox if it's
  *admitted*, which means that it holds units, and that `blocked` follows the member's blocks. The
  rest of the sorting is only tested, such as that an admitted message is in the inbox, a reported
  one in `spam`, and a cleared one in `declined`.
- **Routes.** The first list below holds whatever a route does. The others are mostly about the
  functions that routes call. That each route calls the right one, for the member it names, and
  passes on its answer, is only tested.

### For every route and job
These are in src/state.stet and src/bounds.stet.
- No friendship carries more than three reservations, and no unit is tied up without one.
- However many accounts a crowd has, at most three of its first messages are admitted and still
  unanswered for each friendship that leads out of it. A friendship that has ended counts until its
  units come free.
- A message's units are reserved by its sender, along at most 32 friendships that lead to the
  recipient.
- Accepting, answering or declining it frees them. Nothing else frees them early, and even those
  don't while the recipient has it reported or its sender blocked.
- Whoever began a conversation stays its starter. It has only one message until it's *open*. Only
  its recipient can open it, unless the two are friends.
- Only its recipient declines a message, and it then stays declined until it's opened.
- A member only clears what's in their own `requests`, and it then stays cleared until it's opened
  or declined. No message or conversation is ever removed.
- An open conversation stays open, a request is never admitted later, and only a new message moves a
  conversation's count or time.
- While you block someone, you aren't friends, you have no request out to them, and you can't write
  to them, accept or decline. Your conversation is in `blocked` for just as long as the block lasts.
- A friendship needs both members to ask. Nobody writes in another's name or conversation, or makes
  or withdraws another's report or block.

### That valid requests work
These are in src/messaging.stet, src/conversations.stet and src/blocks.stet. They leave out bad
input, rate limits, a busy or full server, and moderators, who can't send or answer a message.
- A message is refused only if it's to its own sender, they have the conversation reported or the
  other member blocked, or it's a stranger's second.
- A first message is admitted if the path that was found still has room. Finding the path is only
  tested. It's saved if none was found, or the search was given up.
- A recipient can always accept or answer, or decline a message that isn't open, unless they have it
  reported or its sender blocked. Each friendship that it held a unit on then has one to spare, as
  it does when the server ends the message's 90 days.
- A block is refused only if it's of oneself, or would be the member's 5,001st.
- A clear works in batches. Each changes nothing but the member's own requests, and one that isn't
  full leaves none behind. That the call goes on until the folder is empty is only tested.

### That long searches wait their turn
A search for a path either has a limit on its length, or runs only when it's given a turn
(src/main.stet). That the limit is short, and that long ones' turns come one at a time, is only
tested.

### That every message is charged to its sender
A message is only saved once its sender's allowance has been charged for all of its bytes. That's
done once, and is only given back if the request turns out to be a retry of one that was saved
(src/sending.stet). Both that and the 600 an hour are charged under the sender's own id, to
limits that keep a count for any number of members. Their sizes and refill are only tested.

### That nobody reads another's conversation
- A folder has only the member's own conversations, latest first, and a page of it shows nothing
  else (src/views.stet).
- A page of messages has only those between the member and one other.
- The two routes that list those ask for the real caller's, and no other route may use those lists.
  A new way to read conversations would need a proof of its own.
- Only `GET /blocks` may list blocks, and it asks for the real caller's. That it gets nobody else's
  is only tested, as it is for the lists of friends.
- A moderator can't send a message. The moderation routes are only for staff, but that staff means
  just the moderators is only tested.

### What a sender can't learn
A member isn't meant to know of paths and units, reports and blocks against them, whether their own
first messages were admitted or cleared, or other people's conversations. src/privacy.stet and
src/views.stet prove that, whatever those secrets are:
- The member gets the same result or refusal when they send, accept, decline, report, withdraw a
  report, block, unblock, or ask for or end a friendship.
- Each of their folders has the same rows.
- That stays so after anyone's later writes, including reports and clears, and after a message's
  90 days end.

src/block_privacy.stet goes further for a block, so that a second account doesn't help. To everyone
else, a block is the same as ending the friendship and withdrawing one's own request. It leaves the
same friendships, units, moderators' counts and folders, then and after later writes. That the
search for a path, and the lists of friends and requests, hide a block too is only tested.

Those proofs stop in four places:
- **A recipient sees which folder a stranger's first message is in,** when it arrives and when its
  90 days end. So a sender who writes to second accounts of their own can count the free units on
  their own friendships. That tells them whether an earlier message had a path, and which friend it
  went through. Moderators see counts.
- **They don't cover running out of time or memory.** It's proved that once a message has been
  charged, only the change that would save it can refuse it (src/delivery.stet). That its
  search gives up in time for that change, and that a stale plan is always made again, is only
  tested.
- **They don't cover what a route adds,** such as its rate limits and a clear's count. package.stet
  keeps paths and reports from every route but moderation's, and none may look up a block directly.
  A new kind of write needs a case in src/privacy.stet.
- **They don't cover how a list is cut into pages,** its ties or its cursors, or how long a reply
  takes.

## What's only tested
- That the bytes sent to a sender are the same with a secret and without it, including pages and
  cursors. The scenes compare a report with silence, and a path with another, a full one and none,
  and one goes on past day 90. Others compare a block with an ended friendship or request, for its
  target, their second account and a moderator. One compares a clear with none, and a cleared
  message with one that was passed over.
- That a stranger's first message is saved after the same wait, whatever its search finds. Its time
  still shows a search that takes or queues for longer than the wait, and one that's made again
  because its path was taken meanwhile, which a sender can bring about by sending four at once.
  Saving a path also takes up to 0.1 ms. The times of other requests aren't compared.
- That the shortest path with room is found whenever there's one of up to 32 friendships, so that a
  send isn't planned again forever. Generated histories are checked against a plain model.
- That a crowd's long searches don't hold up members whose own searches are short, or change
  anyone's answer. The gate tests the queue, and this tries the built server under load, on a quiet
  machine:
  ```sh
  PROGRAM=tmp/main DATA=$(mktemp -d) PORT=8081 URL=http://127.0.0.1:8081 stet run slow/crowd.stet
  ```
- That first messages which are sent at once fill every path, and don't hold up other members. The
  gate sends 125 in a scene. slow/at_once.stet, which is run as above, sends 1,600.
- That a clear's count is right even if others overlap it, that a retry moves nothing more, and that
  it outlasts a crash. The gate clears 500 requests, and tries crashes and races with batches of
  two. slow/clear.stet, which is run as above, clears over 5,000 on the built server.
- That an unanswered message keeps its units and its place in the inbox for 90 days, and that the
  job which ends them runs on time.
- Which 409 a refusal gets, and that `incoming` leaves out just the blocked members' requests.
- That a list's pages leave nothing out, the limits on members, and what moderators see.
- That no earlier token or password works after a change of password or a moderator's removal,
  including after a crash. package.stet forbids the calls that would let a removed moderator back.
- That `POST /logout-all` ends every earlier token, and that wrong guesses don't hold it up.
- That every route refuses a token which ended while the request was held open.
- That crashes, retries and simultaneous requests lose nothing that was acknowledged.

## What's checked as it runs
Each named rule in src/state.stet is also checked on every change, and one that breaks it saves
nothing. One is only checked, and not proved: a message adds at most 32 to the moderators' counts.
Those checks only look at the rows that change. The facts that `new_state_is_valid` names are proved
to hold from an empty store on, and aren't checked of data that's already saved.
