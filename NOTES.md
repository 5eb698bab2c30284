# Notes

## What must always hold
1. A caller's state reads back as it was written, however often its heap is collected, grown or packed.
2. Collecting one session never reads or moves another's objects, and timing one out leaves every other as it was.
3. A new copy reads just as its original does, and the original is left as it was. Nothing that's done to one of the two afterwards changes what the other reads.
4. A shared text's count equals the claims on it across all sessions, whatever public calls a turn makes, and the text stays while anyone claims it.
5. Ending a session releases each of its claims once. So does timing it out, even if its parting turn fails.
6. A dead claim doesn't keep a text for ever: its session, or the copy that has taken over from it, is always picked in the end. That holds however often that caller, or any other, is copied and the original ended. A small limit needn't catch up with callers who are copied without being ended, but a call of `collect_suspects` that returns less than its limit leaves no dead claim.
7. A session is packed only after its idle time has passed, and then to exactly its live size.
8. No session is timed out, or refused as timed out, before its deadline.
9. Each session that's timed out gets exactly one parting turn, which finds its state as the caller left it.
10. Neither timing out nor asking for the earliest deadline looks through all the sessions, apart from a tidy now and then.
11. An old id or reference never reaches what took its place, or another caller's state. One from a `Heaps` with another tag is refused, and no `Heaps` has a tag that its maker didn't choose.
12. A paused session costs little beyond its live objects. With equal or mixed sizes, the process stays within README.md's bound on memory, apart from the two kinds of load under its Limits.
    - The bound also holds for callers with 64 live bytes who drop some garbage, in one turn or in five that are 8 s apart.
    - On the quiet loads, a session costs at most 140 bytes, live objects included, or 180 with limits. There each caller has 64 live bytes, does all that it does as it starts, and waits in a heap of 256 bytes, and packing comes each millisecond. It takes no turn, or presses three keys, or does so with 5,000 or 20,000 bytes typed at the first, or presses two and is then copied and ended.
13. Memory doesn't grow with the number of callers who have come and gone.
14. A published text costs the process about its own length, which is what's reported for it, however it was made.

## Other rules

### Texts
- Publishing equal words twice makes two texts, so retiring one doesn't affect the other.
- `new_claim` refuses a retired text, even while older claims keep it in memory. Only copying a session that claims it adds to its count. Retiring it again is refused.
- Each `new_claim` counts as one claim, even if the session already has one on that text. Storing a claim in a second field doesn't count again.

### Times
- One idle time, and one of each limit, serve all of a `Heaps`' sessions. Each may be 0, and a limit may be shorter than the idle time, but a negative one of any is a panic in `Heaps.new`.
- A session is idle from the very moment that its idle time is up.
- Every turn that goes ahead restarts its session's idle time and silence limit, even one that only reads or whose work fails. Being collected, packed or copied doesn't.
- Only a start, a copy or a turn that goes ahead can make later ones count as being at its time. A refused one doesn't, and nor does packing, timing out or a parting turn.
- Whether a session is overdue is judged by the call's own time. So a turn or a copy whose time is before the deadline goes ahead, even after a later one was refused.
- If both limits run out together, the reason is `:too_long`. A limit that would run out after `MonotonicTime.distant_future()` never does, and gives no deadline.
- An overdue session can still be measured, packed, collected or ended, but `end` gives it no parting turn.
- A parting turn can do all that a turn can, and its session ends before the next one begins.

### Sizes
- A heap grows to a power of two that's at least 256 bytes. Only `pack_idle` marks it as packed, or shrinks it to less than twice what it uses.
- A heap is collected after a turn that leaves it using more than three quarters of its busy size. That's the smallest power of two that's at least 256 bytes, and twice what was live at its last collection, up to the heap's limit. It's also collected after a turn that was refused an object with `:heap_full`, so a second try has all the room that there is.
- Until it next allocates, a heap that was packed never grows, and it can only shrink once a turn has dropped something.
- The sizes that `heap_size` and `heap_bytes` report leave out the padding between blocks, which is up to 12 bytes.

### Copies
- A copy has its original's sharing, cycles, garbage and dead claims, with the same `used` and `capacity`, and is collected at the size that the original would be. But even a packed session's copy isn't marked as packed until its own idle time has passed and `pack_idle` reaches it.
- Copying is refused with `:no_such_session` for an ended or foreign original, with `:timed_out` for an overdue one, and otherwise only with `:too_many_sessions`. It takes time in proportion to the heap's capacity.

### Suspects
- A session is a suspect if it has claims, and since it was last collected it took a claim or overwrote a reference to a record or a claim. A copy of a suspect is a suspect.
- One that falls under suspicion during a round waits for the next, however much text it claims. But one whose place in the table is still to come in this round is picked then, even if it was collected meanwhile, or has taken that place from an ended session.
- If a session has been a suspect since its round began, then two of its copies, or of theirs, are picked right after the round reaches its place, even once it has ended. Of those that haven't been collected or ended, the newest goes first, and then one that's drawn by lot. The rest wait as any new suspect does, and each costs about 80 bytes more until the round is over. The same calls always draw the same lots.

### Ids
- A tag is any number from 0 to 4,294,967,295.
- The table of sessions never shrinks, and only grows when it has no ended session's place to reuse. A place is given up once 2^31 sessions have had it, since another would get an old id.
