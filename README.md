# Strangers at the Inbox
An HTTP private messaging service where a crowd of fake accounts gains little. Each friendship has
three units of trust. A first message to a stranger reserves one on every friendship of a path
between them, and goes to their inbox. If no path has room, it waits in their requests. Accepting or
answering it frees the units. A report, or silence, leaves them tied up for 90 days from sending.

NOTES.md has the open questions and the finer rules.

## Running it
```sh
stet build
MODERATOR_NAME=mod MODERATOR_PASSWORD='choose a long one' tmp/main
```
It listens on `HOST` and `PORT` (127.0.0.1:8080), and keeps its data in the folder `DATA` (data).
To serve it under a domain name, list that in `HOSTS`, and put a proxy with TLS in front.

Here Ann writes to Cy, who is a friend of her friend Bo:
```sh
url=http://127.0.0.1:8080
sign_up() { curl -s $url/join -d "name=$1&password=$1+long+password" | sed 's/.*"token":"\([^"]*\)".*/\1/'; }
call() { curl -s -H "authorization: Bearer $1" -X $2 "$url$3" -H 'content-type: application/json' -d "$4"; echo; }
ann=$(sign_up ann) bo=$(sign_up bo) cy=$(sign_up cy)
call $ann PUT /friends/bo; call $bo PUT /friends/ann
call $cy PUT /friends/bo; call $bo PUT /friends/cy
call $ann POST /conversations/cy/messages '{"text":"Hello from a friend of Bo"}'
call $cy GET /conversations
call $cy POST /conversations/ann/accept
```

| Route | What it does |
|-|-|
| `POST /join`, `POST /login` | Take a `name` and a `password`, and return a bearer `token` |
| `POST /logout` | Ends the session |
| `PUT /friends/:name` | Asks for a friendship, which begins once both have asked |
| `DELETE /friends/:name` | Ends a friendship, or withdraws or declines a request |
| `GET /friends?relation=` | Lists `friend` (the default), `incoming` or `outgoing` |
| `POST /conversations/:name/messages` | Sends a `text` of up to 4,000 characters |
| `GET /conversations/:name/messages` | Lists the messages, newest first |
| `GET /conversations?folder=` | Lists `inbox` (the default), `requests`, `sent` or `spam` |
| `POST /conversations/:name/accept` | Accepts a stranger's first message |
| `PUT /conversations/:name/report` | Reports it as spam. `DELETE` withdraws the report |
| `GET /moderation/shortages` | For moderators: the friendships that have held back the most messages |
| `GET /healthz` | Says whether the server is ready |

A list takes a `limit` of up to 200 (50 by default), and `from`, which is the last page's `next`. A
page of long messages may end early. A write can be retried safely with an `idempotency-key` header.

## What's proved
These hold for every route and job, taking the library's store on trust:
- No friendship carries more than three reservations (src/bounds.stet).
- However many accounts a crowd has, at most three of its first messages are admitted and still
  unanswered for each friendship that leads out of it. A friendship that has ended counts until its
  units come free. A stranger's unanswered message is only filed in an inbox if it's admitted.
  Listing the folders is only tested.
- Units are reserved by the sender, along friendships that lead to the recipient. They're freed early
  only by a recipient whose conversation is open, and who doesn't have it reported.
- A conversation has only one message until its recipient opens it, or the two become friends.
- A friendship needs both members to ask. Nobody writes in another's name or conversation, or makes
  or withdraws another's report.

It's also proved that the folder and the summary that a sender is given for a conversation don't
depend on whether it was admitted, or the other member has reported it.

## What's only tested
- That no other reply tells a sender of a report or a path. Scenes are played with the secret and
  without it, and have to send the sender the same bytes. How long a reply takes isn't compared.
- That a path is found whenever one has room, and that acceptance, or the end of the 90 days, does
  free the units. Generated histories are checked against a plain model.
- That nobody reads another's conversation, and what moderators see.
- That crashes, retries and simultaneous requests lose nothing that was acknowledged.

The rules in src/state.stet are also checked on every change as the server runs.
