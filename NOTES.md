# Notes

## Open questions about the spec
- **Must "shrunk when idle" give memory back to the system?** Packing only frees a small heap's room for other sessions, so the process stays at its busiest size until the last session ends. 100,000 sessions that were all busy at once still take 31 MB when they're packed to 6.4 MB. Giving that back would mean moving sessions to close the gaps, or splitting the arena, which would slow every turn.
- **Is "its idle time" one for all sessions, or each session's own?** It's one setting for all of them, counted from each session's last turn. A time for each would cost every session more memory.
- **How is a dead claim noticed?** Only a collection can tell that a claim is dead. So a session is picked if it *may* hold one: it has claims, and since it was last collected it took a claim or overwrote a reference. That can pick a session in vain, but never misses one.
- **Do two equal texts "live once"?** A text is stored once however many sessions claim it. Publishing the same words again makes a second text, so that retiring one doesn't affect the other's owner.
- **Does "exact live size" allow for alignment?** A packed heap's capacity is its live size to the byte, and that's what `heap_size` and `heap_bytes` report. They leave out the up to 12 bytes between it and the next block.
- **Should `Heaps.new` insist on a tag?** One `Heaps` refuses another's ids and references only if their tags differ. The tag defaults to 0 so that existing programs still build, which leaves one that makes several without tags unprotected. It could be required, or drawn at random, for which every user would have to grant `Random`.

## What must always hold
1. A caller's state reads back as it was written, however often its heap is collected, grown or packed.
2. Collecting one session never reads or moves another's objects.
3. A shared text's count equals the claims on it across all sessions, and the text stays while anyone claims it.
4. Ending a session releases each of its claims once.
5. A session is packed only after its idle time has passed, and then to exactly its live size.
6. A dead claim doesn't keep a text for ever: its session is always picked in the end.
7. An old id or reference never reaches what took its place, or another caller's state. Nor does one from a `Heaps` with another tag.

## Other rules
- A retired text takes no new claims, even while older ones keep it in memory. Retiring it again is refused.
- Each `new_claim` counts as one claim, even if the session already has one on that text. Storing a claim in a second field doesn't count again.
- Every turn restarts the idle time, even one that only reads or that fails. A collection doesn't.
- A session is idle from the very moment that its idle time is up. The idle time may be 0, but not negative.
- A start or a turn whose time is earlier than one already given counts as being at the later time, which can only delay packing. So one time that's a day ahead keeps every session that starts or takes a turn after it from being packed for a day.
- A packed heap stays at its size until it next allocates.
- A heap is collected after a turn that leaves it using more than three quarters of its busy size. That's the smallest power of two that's at least 256 bytes, and twice what was live at its last collection, up to the heap's limit.
- Suspects are picked in rounds. One that falls under suspicion during a round waits for the next, however much text it claims. But one whose place in the table is still to come in this round is picked then, even if it was collected meanwhile, or has taken that place from an ended session.
- The table of sessions never shrinks, but an ended session's place in it is reused.
