# Reviews
Bugs 1 to 4 have since been fixed, and so has the read with a token that has ended. The owner has
left the other points as they are.

## 2027-01-09, of commit 3cfafdb
Three bugs, each seen on the built server. No message was lost, nobody read or changed what wasn't
theirs, and no crowd got more than three messages through a friendship.

### Bugs, worst first
**1. A sender can tell from the status whether their path to someone is full.**
- **Input.** Bo is friends with Mal, Cy and Di. Three other friends of Bo write to Cy, which fills
  the friendship of Bo and Cy. Mal also has 4,999 fake friends, and has sent one of them a message
  with `idempotency-key: used`. Another 600 fakes, in two groups of 300 who are all friends within
  their group, keep sending first messages from one group to the other, 600 at a time. Meanwhile
  Mal sends a first message to Cy, and one to Di, under that used key.
- **Right answer.** The same status for both. SPEC.md says that senders never learn the path, and
  rule 5 of NOTES.md that they're never told the path or the folder. The gaps that the owner
  accepted are a reply's time, and what a second account sees in its own folders. This needs
  neither.
- **What it did.** Of 20 tries each:

  | Mal writes to | 503 `busy` | 409 `key_reused` |
  |-|-|-|
  | Cy, whose path is full | 20 | 0 |
  | Di, whose path has room | 0 | 20 |
  | Cy, once he has accepted one of the three | 0 | 20 |
  | Cy, once another message has filled it again | 18 | 2 |

  With no key, the message to Cy got 503, and the one to Di got 201 and reached her inbox. So Mal
  knows which folder a message will land in. With the used key, nothing is sent, so he can also
  watch other people's messages fill and free a friendship, without anyone seeing it.

**2. A very large crowd can use up the 600 messages an hour of members who have sent nothing.**
- **Input.** 104,000 fakes sign up, 500 from each address. 100,000 of them take turns to post to
  `/conversations/nobody/messages`, each about once a second, and get 404. After two minutes, the
  other 4,000 join in, until they get 429. While that goes on, 300 other members, who have never
  sent a message, each send three to a friend.
- **Right answer.** 201 each time. NOTES.md says that a member can send 600 messages an hour, and
  SPEC.md that a crowd gains little. These fakes have no friendships at all.
- **What it did.** 22 of the 300 got 429 `too_many`, with `retry-after: 6`. For 20 of them, that was
  all three messages, including the first that they'd ever sent.

**3. A large clear gives too low a count if its retry overlaps it.**
- **Input.** A member has 30,000 requests. `POST /requests/clear` is sent twice at once, with the
  same idempotency key.
- **Right answer.** `{"cleared":30000}` for both. They're one call, which wasn't cut short, and the
  ticket says that `cleared` is how many it moved.
- **What it did.** Both got 200 `{"cleared":15000}`. All 30,000 were in `declined`.

### For the owner to decide
These were all tried. Each could hurt a user, though it may be deliberate.
- **A crowd can get an honest member's first messages refused.** NOTES.md allows 503 `busy` for a
  long search, but a crowd can make someone else's search long. Al's only friend is Bo. Bo's friend
  Mal has three fake friends, with 4,000 friends each. During a flood like that in bug 1, Al wrote
  to people five friendships away, by an honest path with room, and 12 of 15 tries got 503. Once Bo
  had ended his friendship with Mal, 5 of 5 reached an inbox. Nothing tells Al or Bo why.
- **An account can store far more than its allowance.** One sent 100,000 empty clears in about 20
  seconds, each with a new idempotency key. Each such account added 32 MB to `DATA`, against the 2
  MB of text that README.md gives for a first day. Keys are kept for a day, and one address can sign
  up 600 accounts an hour.
- **Once memory is full, nobody can report or block.** 580 accounts filled a 36 MB limit just by
  blocking each other. Sends, reports and blocks then got 507, and a change of password got 503.
  Accepting, declining, clearing and logging out everywhere still worked.
- **A crowd can bury friend requests.** 4,999 fakes put as many in one member's `incoming`, and each
  takes a call of its own to remove.
- **Names can look alike.** `ann` and `аnn`, with a Cyrillic first letter, can both join, and a name
  is all that a recipient has to go by.
- **A retry of a saved message counts toward the hour's 600.** A retry of the 600th got 429, and not
  its first reply. Six seconds later it got that reply, and the next new message got 429.

Two gaps are settled already. A sender's second accounts did show which friend a message had gone
through. Four first messages sent at once, on a small network, showed nothing in their times.

### What else was tried
- 24 random histories of up to 700 writes, against a separate model of the rules, with kills and
  retries. Every status, folder, list, page, message and moderators' count agreed.
- Clears of 5,000, 5,001 and 104,000 requests, the last in one second. Two at once, and a kill
  midway.
- 5,100 fakes writing to one member at once, 4,999 of them from behind one friendship.
- About 50 odd names, odd and largest texts, bad queries, another member's cursor, and the removal
  of a moderator whose name has a space or an @.
- Kills during eight senders' writes, a second server on the same data, data behind a link, and the
  store's journal cut short, which stops it from starting.

The 90 and 30 days weren't tried. Only their code and tests were read.

## 2027-01-09, a second review, of commit ef1e125
One new bug, seen on the built server. The code hasn't changed since the review above, so its three
still stand, and weren't tried again.

### The bug
**4. First messages that are sent at once can time out, though there's room for all of them.**
- **Input.** Star and Hub have 500 friends in common, so there's room for 1,500 messages between
  them. Hub has 1,500 other friends, and each of those sends Star a first message at the same
  moment. Meanwhile members who have no link to any of these write to their own friends.
- **Right answer.** 201 for all 1,500, within seconds, and all in Star's inbox. Each has a path with
  room, and is within every limit. The only 503 that NOTES.md gives a first message is `busy`, for a
  search of over 10,000 names, and these are shorter. Nor should 2,002 accounts, which could all be
  fakes, slow everyone else by sending one message each.
- **What it did.** After 30 seconds, about three in four got 503 `unavailable`, and weren't sent.
  That was so in all three runs. On four cores:

  | The 1,500 messages | 201 | 503 | Server's CPU time | Slowest of the others' messages |
  |-|-|-|-|-|
  | To Star, at once | 382 to 413 | 1,087 to 1,118 | 67 s | 1.1 to 1.5 s |
  | To Star, 20 at a time | 1,500 | 0 | 7 s | 0.01 s |
  | To the 500 friends, at once | 1,500 | 0 | 1 s | 0.03 s |

  The more who send, the fewer get through: all of 700, in 17 seconds, but 693 of 1,000 and 303 of
  3,500. One sender is enough to slow it. Al shares 200 friends with Hub, who has 3,600 more. Al's
  messages to 600 of those took 24 seconds when sent at once, and 8 when sent 20 at a time.

### For the owner to decide
These were all tried. Each could hurt a user, though it may be deliberate.
- **The time of another request shows a sender whether their path is full.** README.md says that
  those times aren't compared, and settled question 7 is only about the send's own reply. The
  friendships and the used key were as in bug 1, but with 3,000 fakes and no flood. Just after each
  send, Mal timed `GET /healthz` on a second connection, over loopback. The slowest call took over
  1.25 ms in 28 of 30 tries for Cy, whose path was full, and in 1 of 30 for Di. Once Cy had accepted
  a message, it did in 6 of 30. Nothing was sent, and no status differed.
- **A crowd can keep someone from logging in.** After 800 wrong passwords for `mod` from 200
  addresses, and then five a second, the right one got 429 in 10 of 10 tries, each made after its
  `retry-after`. An address that had logged in before still got in, but one that had only joined
  didn't. So a member who follows README.md's advice on a stolen token, and logs out everywhere, may
  not get back in. README.md doesn't say that every token ends after 30 days, either.
- **A stolen token can still read for up to three seconds after it's ended.** The thief begins
  `GET /conversations/bo/messages`, and holds back the last byte of a body. Ann's `POST /logout-all`
  gets 204, Bo writes to her, and the thief sends that byte. The reply has Bo's new message. A
  change of password is no different. Rules 10 and 14 of NOTES.md allow no such delay. A read that
  was held for three seconds or more was refused, and so was every write.
- **Just after a start, units whose 90 days have ended may still count.** With 18,000 that had ended
  while the server was down, freeing them took 1.4 seconds. All 100 first messages that needed the
  last of them meanwhile went to requests, where they stay. The next 100 reached an inbox. That data
  came from a scratch build with a shorter hold, and was opened by the real one.
- **A list can skip a row that changes while it's being paged.** A member read the first page of
  their inbox, and a friend from the second page then wrote. That conversation was on neither page.
  README.md says that pages leave nothing out.

### What else was tried
- The 90 and 30 days, in scenes with the real `main`: a minute or two either side of each, with the
  message reported, blocked or ignored. Day 90 also came while the server was down, while the disk
  was full, and by a jump of the clock.
- A full disk, in a scene. Reads worked, and every write got 507, even `POST /logout-all`.
- Data from three earlier commits, each with 1,200 random writes. After the upgrade, every folder,
  message, list of friends and moderators' row was the same. Going back was refused.
- 17,502 names, built from every character that has a case or another Unicode form, combines or is
  invisible. Each of the 15,537 that could join was found by its name in a route.
- 60,000 long messages, with one of their files cut short, removed or changed by a bit. The server
  refused to start, or gave 500 `damaged`, and never a wrong or shorter list.
- Restarts with memory full, including one that replaced a moderator. Replacing one with a bad or
  missing password, and then with a good one.
- SIGTERM during 900 first messages. Just the acknowledged ones were saved, and retries under their
  keys sent the rest once.
- Cutting a first message's wait short, by hanging up or by holding its body past the time limit.
  Neither worked.
