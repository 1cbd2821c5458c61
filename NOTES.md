# Notes

## Open questions about the spec
1. **How long does a message that nobody answers keep its units?** The spec doesn't say. Here it's
   90 days from sending, exactly as long as a reported one. If silence freed them sooner, a sender
   could write to a second account of their own, see that the units were still tied up, and so
   learn of the report. The price: someone who never reads their inbox ties up their friends' trust
   for 90 days, and a late report doesn't start the 90 days again.
2. **How many are "a few units"?** Three for each friendship, shared by both directions.
3. **Does a request ever move to the inbox when trust comes free?** No, it waits for its recipient.
   Otherwise a queue of fake accounts would take every unit as soon as it was freed.
4. **What if the sender also owns the account that receives?** Then they see which folder the
   message landed in, and so whether some path had room. No design can hide that. They're never
   shown a path.
5. **Can an account or a message be deleted?** The spec doesn't ask for it, so not yet. Whoever adds
   it has to leave a deleted sender's reservations in place, or fake accounts could be recycled.

## Rules that must always hold
1. None of my friendships ever carries more reservations than its capacity.
2. A stranger's unanswered message is in my inbox only while it holds a unit on every friendship
   of a path from them to me. So more accounts behind the same friendships get no more through.
3. Only my answer frees those units early, and nothing does while I have it reported. Ending a
   friendship doesn't.
4. A stranger gets one message to me until I accept it.
5. A sender is never told the path, the folder, or that I reported them.
6. Nobody becomes my friend unless we both ask.
7. Only the two of us can read our conversation, and nobody can write in my name.
