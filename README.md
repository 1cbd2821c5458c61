# Strangers at the Inbox
This is an HTTP service for private messages. It lets you hear from a friend's friend without
opening your inbox to spam, and a crowd of fake accounts gains little against it.

Each friendship has three *units* of trust. Friends write to each other freely, but a first message
to a stranger needs a *path* of friendships between the two. It reserves one unit on each of them,
and goes to the stranger's inbox. If no path has room, it waits in their requests. Accepting,
answering or declining the message frees its units. A report, or silence, leaves them tied up for 90
days from sending. Moderators see which friendships keep running out. A sender isn't told the path,
the folder, or that they were reported.

NOTES.md has the rules that must always hold, and the finer ones. AGENTS.md is a guide to the code.

## Running it
Build the server and start it:
```sh
stet build
MODERATOR_NAME=mod MODERATOR_PASSWORD='choose a long one' tmp/main
```
Then run this in another terminal. Ann gets two first messages, one from Cy, who is a friend of her
friend Bo, and one from Mal, who has no friends. She accepts Cy's.
```sh
url=http://127.0.0.1:8080
sign_up() { curl -s $url/join -d "name=$1&password=$1+long+password" | sed 's/.*"token":"\([^"]*\)".*/\1/'; }
call() { curl -s -w ' %{http_code}\n' -H "authorization: Bearer $1" -X $2 "$url$3" -H 'content-type: application/json' -d "$4"; }
ann=$(sign_up ann) bo=$(sign_up bo) cy=$(sign_up cy) mal=$(sign_up mal)
call $ann PUT /friends/bo; call $bo PUT /friends/ann
call $cy PUT /friends/bo; call $bo PUT /friends/cy
call $cy POST /conversations/ann/messages '{"text":"Hello from a friend of Bo"}'
call $mal POST /conversations/ann/messages '{"text":"Cheap watches"}'
call $ann GET '/conversations?folder=inbox'
call $ann GET '/conversations?folder=requests'
call $ann POST /conversations/cy/accept
```
It prints each reply and its status, though your times will differ. The two senders get the same
answer, but only Cy reaches the inbox.
```text
{"relation":"outgoing"} 200
{"relation":"friend"} 200
{"relation":"outgoing"} 200
{"relation":"friend"} 200
{"number":1,"sent_at":"2027-01-09T14:10:38.139Z"} 201
{"number":1,"sent_at":"2027-01-09T14:10:38.397Z"} 201
{"conversations":[{"name":"cy","is_open":false,"is_declined":false,"message_count":1,"last_at":"2027-01-09T14:10:38.139Z"}],"next":null} 200
{"conversations":[{"name":"mal","is_open":false,"is_declined":false,"message_count":1,"last_at":"2027-01-09T14:10:38.397Z"}],"next":null} 200
 204
```
The server listens on `HOST` and `PORT` (127.0.0.1:8080), and keeps its data in the folder `DATA`
(data). The example's names are taken once it has run, so use a new `DATA` to run it again. To serve
under a domain name, list that in `HOSTS`, put a proxy with TLS in front, and set
`STET_BEHIND_PROXY=https`. Without that, everyone shares one address's limit on sign-ups.

## Using it
| Route | What it does |
|-|-|
| `POST /join`, `POST /login` | Take a `name` and a `password`, and return a bearer `token` |
| `POST /logout` | Ends the session |
| `POST /logout-all` | Ends all of the account's sessions, and needs no password. If a token is stolen, do this, log in again, and change the password a minute later |
| `POST /password` | Takes an `old_password` and a `new_password`, ends all of the account's sessions, and returns a new `token` |
| `PUT /friends/:name` | Asks for a friendship, which begins once both have asked |
| `DELETE /friends/:name` | Ends a friendship, or withdraws or declines a request |
| `GET /friends?relation=` | Lists `friend` (the default), `incoming` or `outgoing` |
| `PUT /blocks/:name` | Blocks a member. `DELETE` unblocks them |
| `GET /blocks` | Lists whom the caller blocks |
| `POST /conversations/:name/messages` | Sends a `text` of up to 4,000 characters |
| `GET /conversations/:name/messages` | Lists the messages, newest first |
| `GET /conversations?folder=` | Lists `inbox` (the default), `requests`, `sent`, `declined`, `spam` or `blocked` |
| `POST /conversations/:name/accept` | Accepts a stranger's first message |
| `POST /conversations/:name/decline` | Declines it. Both members then see `is_declined` on its row |
| `POST /requests/clear` | Moves everything in `requests` to `declined`, and returns how many as `cleared`. The senders aren't told |
| `PUT /conversations/:name/report` | Reports it as spam. `DELETE` withdraws the report |
| `GET /moderation/shortages?member=` | For moderators: the friendships that have held back the most messages, or just one member's |
| `GET /healthz` | Says whether the server is ready |

A list takes a `limit`, and `from`, which is the last page's `next`. A write can be retried safely
with an `idempotency-key` header, and each member's keys are their own.

### Decline, clear, report or block?
- **Decline** an honest first message that you don't want. Its units come free at once, for your
  friendships and everyone else's on its path. The sender sees that you declined, and can't write
  again unless you accept, answer or become friends. It moves to `declined`.
- **Clear** your requests when a crowd has buried them, once you've accepted the few that you want.
  One call moves all the rest to `declined`, where you can still read, accept, answer, decline or
  report each, or block its sender. Unlike a decline, it's silent, so `is_declined` stays false. It
  frees no units, since a request holds none, and moderators don't see it. Later requests stay until
  you deal with them, and friend requests aren't touched.
- **Report** spam, and don't decline it first, since that would give its sender room to send more. A
  report keeps the units tied up for the rest of the 90 days, and moderators see it in their counts.
  The sender isn't told. It moves to `spam`. You can report a declined message too, but that ties
  up nothing.
- **Block** someone whom you don't want to hear from at all, even a friend. It ends the friendship
  and withdraws your request. Their requests are hidden, and your conversation is only in `blocked`,
  where their messages still arrive. They aren't told, and nor are moderators, so report spam as
  well. A block frees no units, so to free them, decline first. Until you unblock them, you get 409
  `blocked_by_you` if you write, accept, decline or ask for their friendship. Unblocking doesn't
  bring a friendship back.

### Replacing a moderator
`MODERATOR_PASSWORD` is only a new moderator's first password, and changing the setting later does
nothing. A moderator changes theirs with `POST /password`. A new `MODERATOR_NAME` adds a moderator
beside the old one, so to replace one, restart with:
```sh
REMOVE_MODERATOR=mod MODERATOR_NAME=mod2 MODERATOR_PASSWORD='another long one' tmp/main
```
Before any request is served, `mod` is shut out for good, whatever `MODERATOR_NAME` says then or
later. Their tokens get 401, their password gets 403, and the name stays taken. Their friendships,
conversations and reserved units stay as they are. `REMOVE_MODERATOR` can then be left set or
dropped. If the new name is taken, the server only logs a warning, so check that `mod2` can log in.

## Limits
### What a member can do
- A message has up to 4,000 characters, and its path has up to 32 friendships. One from farther away
  waits in requests.
- A member can have 5,000 friends, 5,000 blocks and 1,000 unanswered friend requests of their own.
- A member can send 600 messages an hour, and a retry counts toward those. They also have an
  allowance of 1,000,000 bytes of text in UTF-8, which comes back evenly over 24 hours. A message
  past either limit gets 429 `too_many`, with `retry-after`. Both start afresh at a restart.
- A page has up to 200 rows, and 50 by default. A page of long messages may end early. Paging can
  skip a conversation that gets a new message meanwhile, since that moves it to the first page.
- One address can sign up 600 accounts an hour.
- A token ends 30 days after its login, however often it's used.
- Wrong passwords are slowed after five. After ten wrong old passwords at `POST /password`, the
  account gets one try there every 30 seconds, and 429 otherwise.

### Searching for a path
A first message is never refused because of its search. If the search is given up, the message gets
the usual 201, and waits in requests. It holds no units, and adds nothing to the moderators' counts.
- A search is *long* if it reads more than 10,000 names from lists of friends, and long ones run one
  at a time. One is given up if it finds 64 of them running or queued, has no turn within 20
  seconds, hasn't ended after 24, or needs over 240 MiB. So during a flood, an honest message may
  land in requests though it had a path, and a crowd nearby can make its search long.
- A *short* search still finds its path. It takes a turn too if it reads over 1,000 names, or if
  another message took its path meanwhile, but those queues have room for all, and it waits for up
  to nine minutes. So messages that are sent at once fill every path that has room, while other
  requests go first. Have a proxy wait that long for a send, or its own timeout could show that a
  search queued.
- At a shutdown, a search of any length is given up if it has no turn 3 seconds after its message
  came, and a long one if it hasn't ended after 7.
- Just after a start, units whose 90 days have ended may count for a moment, and send a message to
  requests.

### What a sender can still work out
- A recipient sees which folder a first message is in. So a sender who writes to second accounts of
  their own can count the free units on their own friendships. That tells them whether an earlier
  message had a path, and which friend it went through.
- A stranger's first message waits a quarter of a second, to hide its search. Its time still shows a
  search that takes or queues for longer, and one that's made again because its path was taken,
  which a sender can bring about by sending four at once. Saving a path also takes up to 0.1 ms.
- The time of another request can show a search.

### What a crowd can still do
- Its wrong passwords can keep a member from logging in at an address where they never have before.
- It can bury a member's friend requests, and choose names that look like other people's.
- It can fill the top of the moderators' list with its own friendships, since no order can tell
  fakes from real members. So when someone complains, look them up with `member=name`.
- It can fill the disk, which stops everyone's messages. An account can store 2 MB of text on its
  first day and 1 MB a day from then on, and no message is ever deleted. Idempotency keys take disk
  space too, and aren't in the allowance. Nor are accounts, friendships, blocks, or what's stored
  beside each text.
- It can fill the server's memory. Then even reports and blocks can get 507.

So watch the free space under `DATA`, the server's memory and the rate of sign-ups, and block a
crowd's addresses at the proxy.

## What's proved
`stet prove` shows what follows. It takes the library's store and sign-in on trust, and says nothing
of a request that panics, or runs out of time or memory.

**These hold whatever a route or a job does** (src/state.stet and src/bounds.stet):
- No friendship carries more than three reservations, and no unit is tied up without one.
- A stranger's unanswered message is only in an inbox while it holds units, which its sender
  reserved along at most 32 friendships to its recipient. So however many accounts a crowd has, it
  has at most three such messages for each friendship that leads out of it. A friendship that has
  ended counts until its units come free.
- Accepting, answering or declining a message frees its units. Nothing else frees them early, and
  even those don't while the recipient has it reported or its sender blocked.
- A stranger gets one message until the recipient opens the conversation or they become friends, and
  only the recipient can decline or clear it. An open conversation stays open, a request never gets
  units later, and no message is ever removed.
- While you block someone, you aren't friends, and you can't ask to be, write, accept or decline.
- A friendship needs both members to ask, and nobody writes, reports or blocks in another's name.

The server also checks each named rule in src/state.stet on the rows that a change edits, and saves
nothing that breaks one. That a message adds at most 32 to the moderators' counts is only checked in
that way. The proofs start from an empty store, and data that's already saved isn't checked.

**These are mostly about the functions that the routes call:**
- A member's folders and pages of messages have only their own conversations (src/views.stet and
  src/conversations.stet).
- The result of a member's write, and the rows of their folders, don't depend on paths, on reports
  or blocks against them, or on whether their message got units or was cleared (src/privacy.stet).
  That leaves out timing, paging, rate limits, a clear's count, and what a second account sees.
- To everyone else, even a second account, a block leaves the same friendships, units, counts and
  folders as ending the friendship and withdrawing one's request (src/block_privacy.stet).
- A message is only saved once it's been charged to its sender's own allowance, and a moderator
  can't send one (src/sending.stet). After that charge, its search can't refuse it.
- Unless the server is busy or full, a valid message that gets that far is only refused if it's to
  its own sender, they have the other member reported or blocked, or it's a stranger's second. A
  first message gets its units if the path that was found still has room (src/messaging.stet).
- A recipient can always accept or decline a waiting message, unless they have it reported or its
  sender blocked.

## What's only tested
- Each route calls the right function for the right member, and gives the right refusal.
- The search finds the shortest path that has room, and each conversation is sorted into the right
  folder. Generated histories are compared with a plain model (src/model.tests).
- Long searches run one at a time and give up in time, a plan that has lost its path is made again,
  and a first message waits its quarter of a second whatever the search finds.
- A sender gets the same bytes with a secret and without it, including pages and cursors. That's
  also what shows that the search and the lists of friends hide a block.
- Units stay reserved for 90 days, and the job that frees them runs on time.
- A clear goes on until the folder is empty, and its count is right even if others overlap it.
- The limits on members have the sizes above, and the pages of an unchanged list leave nothing out.
- Lists of friends and blocks are the caller's own. The moderators' counts are right, and nobody
  else can see them.
- A token or password that has ended never works again, even in a request that was held open.
- Crashes, retries and simultaneous requests lose nothing that was acknowledged.

`stet test --scripts` runs those tests. The scripts in slow/ also try the built server under load,
with a flood of long searches (crowd.stet), 1,600 first messages at once (at_once.stet) and a clear
of over 5,000 (clear.stet). Run each like this, on a quiet machine:
```sh
PROGRAM=tmp/main DATA=$(mktemp -d) PORT=8081 URL=http://127.0.0.1:8081 stet run slow/crowd.stet
```
