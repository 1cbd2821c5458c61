# Notes

## Open questions about the spec
1. **How long does a message that nobody answers keep its units?** The spec doesn't say. Here it's
   90 days from sending, exactly as long as a reported one. If silence freed them sooner, a sender
   could write to a second account of their own, see that the units were still tied up, and so
   learn of the report. The price: someone who never reads their inbox ties up their friends' trust
   for 90 days, and a late report doesn't start the 90 days again.
2. **How many are "a few units"?** Three for each friendship, shared by both directions.
3. **Does a request ever move to the inbox when trust comes free?** No, it waits for its recipient.
   Otherwise a queue of fake accounts would take every unit as soon as it was freed.
4. **May a sender with several accounts work out part of a path?** The spec says that senders never
   learn it, and they're never shown one. But by writing to their own accounts and seeing which
   folder that lands in, they can count the free units on their own friendships. That tells them
   whether an earlier message had a path, and which friend it went through. It can't be hidden
   while recipients see their folders and units are counted exactly.
5. **Can an account or a message be deleted?** The spec doesn't ask for it, so not yet. Whoever adds
   it has to leave a deleted sender's reservations in place, or fake accounts could be recycled.
6. **How long may a path be?** The spec doesn't say. Here it's 32 friendships, and a message from
   farther away waits in requests. With no limit, a line of fake accounts can make each message
   hold up everyone else's.
7. **Is it enough to hide a search's time behind a fixed wait?** A first message's time still shows
   a search that takes or queues for longer than the wait, and one that's made again because its
   path was taken meanwhile. A sender can bring that about by sending four at once. Saving a path
   also takes up to 0.1 ms. To hide it all, a job would have to place each message after the reply,
   and a flood could then delay everyone's first messages.
8. **Should a crowd be able to crowd the moderators' list?** Fake accounts can fill their own
   friendships, and push those to the top. The list could count only friendships with reported
   units, but would then miss trust that's tied up by silence.
9. **How much may one account store?** Only its rate is limited: about 230 MB of messages a day. One
   address can sign up 600 accounts an hour, so a crowd can fill the disk, which stops everyone's
   writes. A quota would need a way to delete messages (5).
10. **How is a moderator removed?** There's no way yet. A new `MODERATOR_NAME` adds one and leaves
    the old one, and a new `MODERATOR_PASSWORD` is ignored. Nobody else can change a password
    either.

## Rules that must always hold
1. None of my friendships ever carries more reservations than its capacity.
2. A stranger's unanswered message is in my inbox only while it holds a unit on every friendship
   of a path from them to me. So more accounts behind the same friendships get no more through.
3. My acceptance or answer frees those units. Nothing else frees them early, and nothing does while
   I have it reported. Ending a friendship doesn't. No unit stays tied up without a reservation.
4. A stranger gets one message to me until I accept it. Whoever began a conversation stays its
   starter, so they can never accept it themselves.
5. A sender is never told the path, the folder, or that I reported them. Only a new message moves
   the count or the time that they see.
6. Nobody becomes my friend unless we both ask.
7. Only the two of us can read our conversation, and nobody can write in my name.
8. An open conversation stays open, and a request only reaches my inbox once it's open.
9. One message reserves, or is counted as held back by, at most 32 friendships.

## Other rules
- Friends write to each other without using trust, and an open conversation stays open if the
  friendship ends.
- The shortest path that has room is used.
- A first message that's still unanswered after 90 days moves from the inbox to requests, where it
  can still be accepted.
- A stranger's first message takes a quarter of a second to send, so that its search can't be timed.
- Searches that read more than 10,000 names from lists of friends run one at a time. A first message
  that finds 64 of them queued, or waits 20 seconds for its turn, gets 503 `busy` and isn't sent.
- A sender finds their unanswered first message in `sent`. A second one gets 409 `not_accepted`.
- If a waiting sender and their recipient become friends, the sender can write again. The first
  message's units stay reserved until the recipient accepts or answers, or the 90 days end.
- A report moves the conversation to the reporter's `spam`, where later messages still arrive. They
  get 409 `reported_by_you` if they accept or write before withdrawing it.
- Either member can report an open conversation. That ties up no more units.
- When no path has room, each full friendship on the shortest path is counted as having held the
  message back. Moderators see that count, and how many of its units are reserved and reported. A
  friendship drops off their list after 30 days of holding nothing back.
- Moderators can't send messages, since those counts would show them their own paths and reports.
  They shouldn't have a second account either, which the server can't check.
- A member can have 5,000 friends and 1,000 unanswered friend requests of their own, and can send
  600 messages an hour.
- Names are public, and can't contain @.
