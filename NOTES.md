# Notes

## What must always hold
1. A caller's state reads back as it was written, however often its heap is collected, grown or packed.
2. Collecting one session never reads or moves another's objects.
3. A shared text's count equals the claims on it across all sessions, whatever public calls a turn makes, and the text stays while anyone claims it.
4. Ending a session releases each of its claims once.
5. A session is packed only after its idle time has passed, and then to exactly its live size.
6. A dead claim doesn't keep a text for ever: its session, or the copy that has taken over from it, is always picked in the end. That holds however often that caller, or any other, is copied and the original ended. A small limit needn't catch up with callers who are copied without being ended, but a call of `collect_suspects` that returns less than its limit leaves no dead claim.
7. An old id or reference never reaches what took its place, or another caller's state.
8. No `Heaps` has a tag that its maker didn't choose, and it refuses the ids and references of one with another tag.
9. A paused session costs little beyond its live objects, whatever their size. Say that 100,000 start a millisecond apart, the idle time is 5 s, and packing comes at least once a second. With equal or mixed sizes, the process grows by no more than the sum of:
   - the highest total that the heaps have reported, plus a quarter, or plus a half if any heap exceeds 4 KB;
   - 80 bytes a session, or 120 with a silence limit or a call limit.

   That also holds for callers with 64 live bytes who drop some garbage, in one turn or in five that are 8 s apart. On README.md's quiet loads, callers with 64 live bytes cost at most 140 bytes each, live objects included, or 180 with limits. The bound doesn't cover the two kinds of load that README.md gives under Limits.
10. Memory doesn't grow with the number of callers who have come and gone.
11. No session is timed out, or refused as timed out, before its deadline.
12. Each session that's timed out gets exactly one parting turn, which finds its state as the caller left it.
13. Timing out releases each of a session's claims once, even if its parting turn fails, and leaves every other session as it was.
14. Neither timing out nor asking for the earliest deadline looks through all the sessions, apart from a tidy now and then.
15. A new copy reads just as its original does, and the original is left as it was.
16. Nothing that's done to one of the two afterwards changes what the other reads.
17. A published text costs the process about its own length, which is what's reported for it, however it was made.

## Other rules
- Publishing equal words twice makes two texts, so retiring one doesn't affect the other.
- `new_claim` refuses a retired text, even while older claims keep it in memory. Only copying a session that claims it adds to its count. Retiring it again is refused.
- Each `new_claim` counts as one claim, even if the session already has one on that text. Storing a claim in a second field doesn't count again.
- A copy has its original's garbage too, and a claim of its own for each of the original's, dead or alive. It's collected at the size that the original would be.
- A packed session's copy has the same `used` and `capacity`, and isn't marked as packed until its own idle time has passed and `pack_idle` reaches it.
- One idle time serves all of a `Heaps`' sessions.
- Every turn restarts its session's idle time, even one that only reads or whose work fails. A collection doesn't, and nor does being copied, or a turn that's refused as timed out.
- A session is idle from the very moment that its idle time is up. The idle time may be 0, but not negative.
- A start or a turn whose time is earlier than one already given counts as being at the later time, which can only delay packing and deadlines. So one time that's a day ahead keeps every session that starts or takes a turn after it from being packed, or timed out as silent, for a day. One that starts after it isn't timed out at all for that day.
- Only a start or a turn that goes ahead gives such a time, and a copy counts as a start. A refused one doesn't, and nor does packing, timing out or a parting turn.
- Whether a session is overdue is judged by the call's own time. So a turn or a copy whose time is before the deadline goes ahead, even after a later one was refused.
- A negative silence limit or call limit is a panic in `Heaps.new`, as a negative idle time is.
- A limit that would run out after `MonotonicTime.distant_future()` never does, and gives no deadline.
- Packing frees room for other sessions, and needn't give it back to the system or move other heaps.
- The sizes that `heap_size` and `heap_bytes` report leave out the padding between blocks, which is up to 12 bytes.
- Until it next allocates, a heap that was packed never grows, and it can only shrink once a turn has dropped something.
- A heap is collected after a turn that leaves it using more than three quarters of its busy size. That's the smallest power of two that's at least 256 bytes, and twice what was live at its last collection, up to the heap's limit.
- A session is a suspect if it *may* hold a dead claim: it has claims, and since it was last collected it took a claim or overwrote a reference to a record or a claim. A copy of a suspect is a suspect. That can pick a session in vain, but never misses one.
- Suspects are picked in rounds. One that falls under suspicion during a round waits for the next, however much text it claims. But one whose place in the table is still to come in this round is picked then, even if it was collected meanwhile, or has taken that place from an ended session.
- If a session has been a suspect since its round began, then its copies, and theirs, share in its turn, even once it has ended. Of those that haven't been collected or ended, the newest is picked right after it, and then one that's drawn by lot. The rest wait as any new suspect does. The same calls always draw the same lots.
- The table of sessions never shrinks, but an ended session's place in it is reused. A place is only given up once 2^31 sessions have had it, since another would get an old id.
