# Notes

## Rules that must always hold
1. None of my friendships ever carries more than three reservations, in both directions together.
2. A stranger's unanswered message is in my inbox only while it holds a unit on every friendship
   of a path from them to me. So more accounts behind the same friendships get no more through.
3. My acceptance, answer or decline frees those units, once. Nothing else frees them early, and
   nothing does while I have it reported or its sender blocked. Ending a friendship doesn't. No unit
   stays tied up without a reservation.
4. One message reserves, or is counted as held back by, at most 32 friendships. With no limit, a
   line of fake accounts could make each message hold up everyone else's.
5. A stranger gets one message to me until I accept it. Whoever began a conversation stays its
   starter, so they can never accept or decline it themselves.
6. An open conversation stays open, and a declined one stays declined until it's opened. A cleared
   one stays cleared until it's declined or opened. A request, or a cleared or declined message,
   only reaches my inbox once it's open. If a request moved there when trust came free, a queue of
   fake accounts would take every unit as soon as it was freed.
7. A sender is never told their message's path, its folder, or that I reported it. Whether there's a
   path, which one, and whether it has room never change the status or the body that they get, even
   during a flood. So a search that gets no turn leaves a request, since a refusal would show how
   long it was. Only `sent_at` can differ, as the reply's time does. Only a new message moves the
   count or the time that they see.
8. Nobody becomes my friend unless we both ask.
9. Only the two of us can read our conversation, and nobody can write in my name.
10. Once I change my password or log out everywhere, or a moderator is removed, no earlier token
    works, even after a crash, and nor does a replaced password or a removed moderator's. A request
    that's held open until its token has ended gets 401, and can't read, write or use up my limits.
    A removed moderator never comes back, even as an ordinary member.
11. Wrong guesses at my password never hold up my logging out everywhere. That's why it needs no
    password: a thief with a token could keep guessing, and so hold up my change of password.
12. Whether my message fits my limits depends only on what I sent and when, however many other
    members are sending. So it tells me nothing of a path, a report or a block.
13. Someone whom I block can't tell it from my ending our friendship or my request, and then staying
    silent, even with a second account. Moderators never see a block.
14. While I block someone, we aren't friends, I have no request out to them, and I can't write to
    them, accept or decline. Our conversation is only in my `blocked`, and their request isn't in my
    `incoming`. Only I make or lift my blocks.
15. Clearing moves only what was in my own requests, and no message is lost. Once I have the reply,
    all that it counted has left my requests, even after a crash.
16. Nobody else can tell that I cleared. A clear only takes what's in `requests`, so a sender who
    saw it would learn their folder, and with a second account, of a report or a block.

## Other rules
- Two who were friends can still write in their open conversation once the friendship ends.
- The shortest path that has room is used.
- An ignored message keeps its units for 90 days from sending, exactly as long as a reported one,
  and a late report doesn't start them again. If silence freed them sooner, a sender could write to
  a second account of their own, see that the units were still tied up, and so learn of the report.
- A first message that's still unanswered after 90 days moves from the inbox to requests, where it
  can still be accepted.
- A fixed wait is enough to hide a search's time. To hide it all, a job would have to place each
  message after the reply, and a flood could then delay everyone's first messages.
- `sent_at` is when the message was saved, even if its search queued. An earlier one would give a
  message a time from before it was in anyone's folder.
- What a second account shows of a path is accepted. It can't be hidden while recipients see their
  folders and units are counted exactly.
- Neither an account nor a message can be deleted. Whoever adds that has to leave a deleted sender's
  reservations in place, or fake accounts could be recycled.
- A sender finds their first message in `sent` until it's open. A second one gets 409 `declined` if
  it was declined, and otherwise 409 `not_accepted`, even if it was cleared.
- If a waiting sender and their recipient become friends, the sender can write again. The first
  message's units stay reserved until the recipient accepts or answers, or the 90 days end. Becoming
  friends doesn't open a conversation by itself, so until someone writes, it can still be declined.
- Later messages still arrive in a conversation that I've reported. I get 409 `reported_by_you` if I
  accept, decline or write before withdrawing the report.
- A conversation is in the first of these that applies: `blocked`, `spam`, `declined`, and then
  wherever it would otherwise be.
- A clear passes over what's in my `spam` or `blocked`, so that can still return to my requests.
- A clear moves 5,000 requests at a time, until the folder is empty. So a larger one also takes what
  arrives while it runs. If it's cut short, what it had moved stays moved, and the next call doesn't
  count that.
- A member's clears run one at a time. So a retry under a clear's idempotency key, even one that
  overlaps it, gets its first reply, and moves nothing more.
- Declining an open conversation, or one's own first message, gets 409 `nothing_to_decline`.
- `blocked_by_you` comes ahead of every other 409, but not of a 404. So accepting or declining
  someone whom I block gets 404 if we have no conversation.
- A block doesn't touch my own first message to that member. They can still accept, answer or
  decline it, which frees its units.
- I may still turn down a friend request from someone whom I block. They see it go, but that doesn't
  show the block, since anyone can turn a request down.
- A request that a block hides still counts toward its sender's 1,000.
- Either member can report an open conversation. That ties up no more units.
- When no path has room, each full friendship on the shortest path is counted as having held the
  message back. Moderators see that count, and how many of its units are reserved and reported. A
  friendship drops off their list after 30 days of holding nothing back.
- Looking up an unknown member on that list gets 404, and a blank `member=` gives the whole list.
- A moderator can receive and accept a message, but gets 403 `moderator` for sending or answering
  one, since the counts would show them their own paths and reports. They shouldn't have a second
  account either, which the server can't check.
- Repeating a block is harmless, even at the limit.
- A message that doesn't fit the allowance changes nothing, and uses none of it, though it's one of
  the hour's 600. A send that fits and is then refused, as with 409 or 503, does use it. A retry of
  a saved message under its idempotency key needs none, and gets its first reply.
- A retry of a saved change of password or `POST /logout-all` gets 401, since its token has ended.
  The new password logs in.
- `POST /logout-all` ignores an idempotency key, so a used key can't make it skip its work.
- The server doesn't start if `REMOVE_MODERATOR` is an ordinary member's name, or nobody's. That
  start adds no moderator, so a name that `MODERATOR_NAME` would only now add is still nobody's.
- Names are public, and can't contain @.
