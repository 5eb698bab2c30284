# tinyheaps
A small garbage-collected heap for each of a hundred thousand sessions, such as the callers on a phone menu, and one counted store for the long texts that they share. Each heap is collected alone, grows while it's busy, and is packed to its exact live size once it's idle. A paused session with 64 live bytes costs about 110 in all, and about 40 more if it can time out. [Memory](#memory) has the bound for other sizes, and the loads that these figures cover.

Add it to a Stet program with `stet add PATH/TO/THIS/FOLDER local/tinyheaps`.

```stet
import local/tinyheaps { Heaps }

fn main() {
  // If you make several, give each its own tag. Either limit can be left out.
  var heaps = Heaps.new(idle_time: 5s, tag: 1, silence_limit: 1m, call_limit: 3m)
  menu = heaps.publish("1. ቀሪ ሂሳብ  2. ጥቅል ይግዙ")
  session = heaps.start(root_fields: 2, now: Clock.monotonic())

  // A session's objects are read and changed in turns, such as one for each key press.
  heaps.turn(session, Clock.monotonic(), (edit turn) => {
    held = turn.new_claim(menu)
    turn.set(turn.root(), 0, :text(held))
    turn.set(turn.root(), 1, :number(251_900_000_001))
    Console.print(turn.text(held))
  })

  // Do this regularly, as from a timer. The limits keep each pause short.
  heaps.time_out(Clock.monotonic(), limit: 1000, (edit turn, _session, reason) => {
    if turn.get(turn.root(), 1) is :number(phone) { Console.print("bill +{phone}: {reason}") }
  })

  heaps.pack_idle(Clock.monotonic(), limit: 1000)
  if heaps.retired_text_bytes() > 0 { heaps.collect_suspects(limit: 1000) }

  heaps.end(session)
}
```
demo/main.stet is a longer example. Build it with `stet build demo/main.stet -o tmp/demo`, and run `tmp/demo`.

## Calls
| On `Heaps` | What it does |
|-|-|
| `publish(text)` | Stores a shared text, and returns its id. |
| `retire(text)` | Refuses `new_claim` on it, and frees it once it has no claims. |
| `claim_count(text)` | Its claims across all sessions, dead ones included. It's none once the text is freed. |
| `start(root_fields, now)` | Starts a session, whose root is a record of that many fields. |
| `start_copy(original, now)` | Starts a session as a copy of another, and returns its id. An overdue original is refused with `:timed_out`. |
| `turn(session, now, work)` | Runs `work` on the session's heap, and then collects the heap if it has filled up. An overdue session is refused with `:timed_out`. |
| `end(session)` | Frees the heap, and releases each of its claims. |
| `deadline(session)` | When the session becomes overdue, or none if it never will. |
| `time_out(now, limit, work)` | Gives each overdue session a parting turn and ends it, earliest deadline first, and returns how many. If that's less than `limit`, no overdue session is left. `next_deadline()` is the earliest deadline of all, or none. |
| `pack_idle(now, limit)` | Packs the sessions whose idle time has passed, longest idle first. `next_pack_time()` says when there'll be one. |
| `collect_suspects(limit)` | Collects sessions that may hold dead claims, starting with those that claim the most text. If it returns less than `limit`, no dead claim is left. |
| `collect(session)` | Collects one session now. |
| `has(session)`, `heap_size(session)`, `session_count`, `heap_bytes()`, `text_bytes()`, `retired_text_bytes()` | Say what's there, and what it takes. |

A turn has `root()`, and `get`, `set` and `field_count` for records. A field holds one of these values, and whatever the root doesn't lead to is garbage.

| Value | Made by | Read by | Bytes in the heap, besides its field |
|-|-|-|-|
| `:nothing` | | | 0 |
| `:number(n)` | | | 0 from -2^30 to 2^30 - 1, and 12 for any other Int |
| `:record(r)` | `new_record(fields)` | `get(r, field)` | 4, and 4 for each field |
| `:blob(b)` | `new_blob(bytes)` | `bytes(b)` | 4, and its bytes rounded up to a multiple of 4 |
| `:text(c)` | `new_claim(text)` | `text(c)`, `text_id(c)` | 12 |

- **A reference lasts for one turn.** Objects only move between turns, so there's nothing to pin. To keep an object, store it where the root leads to it. A reference from another turn or session fails with `:stale_reference`.
- **Garbage waits for the end of its turn,** so split very long work into several. One heap holds at most 512 MiB, which is all that an object's header can describe. It's collected after a turn that was refused with `:heap_full`, so a second try has all the room that there is.
- **A refused call fails with a `Refusal`,** and changes nothing. If `work` fails, what it had already changed stays changed.
- **The package reads no clock and starts no tasks.** To use it from several tasks, keep it behind a `shared port`, as tests/tasks.tests does. For several cores, give each its own `Heaps`.
- **Give each `Heaps` a different `tag`,** including one that replaces another. It then refuses the others' ids and references, as it would old ones, and panics if a closure swaps its `Turn` with one of theirs. `Heaps.new` has no default for it, and takes any from 0 to 4,294,967,295. Between two with the same tag, a stray id reaches another caller's session, and a stray reference can damage the open heap or read what an earlier session left there.

## Timing out
`Heaps.new` takes either, both or neither of two limits, for all its sessions. Each may be 0, or shorter than the idle time, but not negative.

| Limit | Runs from | `TimeoutReason` |
|-|-|-|
| `silence_limit` | The session's start or its latest turn, even one that only read or whose work failed | `:silent` |
| `call_limit` | Its start, whatever turns follow | `:too_long`, also if the two run out together |

- **A session's deadline is when the first limit runs out,** and it's overdue from that very moment. Packing and collecting never move it.
- **A late key press changes nothing.** Its turn fails with `:timed_out`, and its work isn't run. The session can still be measured, packed, collected or ended, but `end` gives it no parting turn.
- **A parting turn can do all that a turn can,** such as read what the bill needs. Its work is given the turn, the session's id and the reason. The session ends before the next parting turn begins, which releases all its claims, including any that it has just taken.
- **If the work fails, that session ends all the same,** so there's no second try at its bill. `time_out` passes the failure on, and the other overdue sessions wait for the next call.
- **Times may come out of order.** A start or a turn counts as being no earlier than any start or turn before it, which can only put its deadline later. Whether a session is overdue is judged by the call's own time. The time of a late key press, or of `time_out`, moves no deadline.

## Copying a session
To put a caller who dials again back on the screen that they left, call `heaps.start_copy(dropped, now)` in place of `start`.

- **The copy reads just as the original does.** It has the same root, records, numbers, bytes and texts, with the same sharing and cycles. From then on the two are separate, and either may be changed, copied or ended first.
- **It has the same `used` and `capacity`,** garbage included, so a small heap stays small. But even a packed session's copy isn't `is_packed` until its own idle time has passed and `pack_idle` reaches it.
- **It has a claim of its own for each of the original's,** even on a retired text, which then stays until both have let go. Dead claims are copied too, so a copy of a suspect is a suspect. It also shares in the original's turn to be collected, so dialing again can't keep a dead claim for ever.
- **Copying is the new session's start.** Its idle time and both its limits run from then, or from a later time that was already given.
- **It isn't a turn on the original,** which keeps its state, its sizes, its idle time and its deadline. So `end` the original, or let it time out and have its own parting turn.
- **An ended or foreign id is refused** with `:no_such_session`, and an original that's overdue at `now` with `:timed_out`. That changes nothing, and its time doesn't count as already given.

It takes time in proportion to the heap's capacity.

## Speed
bench/ten_minutes.stet runs ten busy minutes of a phone menu: 7,200,000 key presses on 100,000 sessions, with all their packing and collecting. It takes about 1.5 s on one core of a virtual machine, or 200 ns a press, and 33 to 35 MB. Much of that time is spent waiting for memory, so it ranges from 1 to 2.5 s with the machine's other load.

Pass it a silence limit and a call limit in seconds to see what deadlines cost. It asks for the earliest deadline each millisecond, and times out whoever is overdue. With `60 180`, it times out 77,757 callers, who dial again. With `3600 3600`, it times out nobody, and gives the same answers as with no limits. Either takes about 8% longer, and 36 MB. The second runs 5% more instructions, which is a steadier measure. With neither limit, nothing is kept for a session, and a call only tests that there's no limit.

`time_out` and `next_deadline` never look through the sessions. Starting, packing and timing out 3,000,000 silent callers, with a call of each after every start, takes about 0.2 s.

bench/main.stet times each operation on 100,000 sessions, each with 64 live bytes. The turn makes three objects, and its time includes its share of collections.

| Operation | Time |
|-|-:|
| A turn on a session that's in the cache | 40 ns |
| A turn on a random session | 250 ns |
| Start a session, with its first turn | 200 ns |
| Collect a suspect | 45 ns |
| Pack one that has no garbage | 25 ns |
| End one | 95 ns |
| Copy one, and end the original | 200 ns |
| Rank 80,000 suspects, which `collect_suspects` does in one go when it starts a round that's longer than its limit | 1.5 ms |

bench/unusual.stet times a lone session, sessions that never pause, and large heaps.

Now and then a call also tidies up, by merging the arena's free space or shortening the queue of idle sessions. That takes time in proportion to the number of sessions, and the times above include it.

package.counts tells the compiler which branches are common, which gains about 4%. After changing the busy code, make it again with `stet build bench/ten_minutes.stet -o tmp/bench --profile --for-package -- sh -c 'tmp/bench && tmp/bench 60 180'`.

## Memory
These figures are for 100,000 callers who start a millisecond apart, with an idle time of 5 s and packing at least once a second. With equal or mixed sizes, the process grows by no more than the sum of:
- the highest that `heap_bytes()` has been, plus a quarter, or plus a half if any heap exceeds 4 KB;
- 80 bytes a session, or 120 with a silence limit or a call limit.

That total counts the heaps that are waiting to be packed, which take a power of two each, and at least 256 bytes. This is what a session costs with no limits, live objects included. Both limits together add about 40.

| Live bytes | Garbage | Packed every | Measured | Bound |
|-:|-|-:|-:|-:|
| 64 | | 100 ms | 109 | 172 |
| 132 | | 100 ms | 205 | 252 |
| 260 | | 100 ms | 330 | 421 |
| 600 | | 100 ms | 690 | 857 |
| 1,400 | | 100 ms | 1,507 | 1,871 |
| 2,052 | | 100 ms | 2,248 | 2,775 |
| 8,004 | | 100 ms | 8,267 | 12,100 |
| 16,388 | | 100 ms | 21,345 | 25,915 |
| 64 | 200 bytes, in one turn | 1 ms | 144 | 188 |
| 64 | 300 bytes, in each of five turns 8 s apart | 1 ms | 229 | 300 |

**The quiet loads cost at most 140 bytes a session, or 180 with limits.** In those, each caller has 64 live bytes, does all that it does as it starts, and waits in a heap of 256 bytes, and packing comes each millisecond. The caller either takes no turn, presses three keys, does so with 5,000 or 20,000 bytes typed at the first, or presses two and is then copied and ended. bench/memory/quiet.stet has them.

- **Heaps of up to 16 KB share one arena,** where each starts at a multiple of 16 bytes. What packing or ending frees there goes to other sessions. The arena itself is only given back when the last session ends. So if 100,000 small sessions are all busy at once, the process keeps about 310 bytes for each, even once they're packed.
- **A larger heap has memory of its own,** and can't use the arena's free room.
- **A published text costs about its own length,** even if it was cut down from a longer one.
- **A copy of a suspect that's waiting in an unfinished round** costs about 80 bytes more until that round is over.

## Limits
- **Packing doesn't give memory back to the system, or move other heaps.** So two kinds of load can pass the bound under Memory:
  - Heaps above 16 KB can't use the room that smaller ones have freed. Among tiny callers, a burst of 6,000 with 8,196 live bytes, and then a trickle of 1,500 with 32,772, went 4% over. With mostly garbage in the burst, such a load went 18% over.
  - Callers who come back leave gaps between packed heaps, which can be too small for later, larger ones. In a simulation of the arena, the worst mix of sizes and repeated turns that was found went about 10% over.
- **A small limit may never catch up with callers who are copied without being ended.** `collect_suspects` never collects more than its limit, so a program that always copies whichever session hasn't been collected yet can keep a dead claim going. Any call that returns less than its limit ends that.

## What's proved
In these rules, idle times and limits run from the latest time that any start, copy or turn has given so far. That's the call's own time, unless times came out of order.

- **Sessions are kept apart.** `start`, `start_copy`, `turn`, `collect` and `end` leave every other session's heap where it was, with the same bytes, whether it's in the arena or too large for it. So does each collection or pack in a batch, and `collect_suspects` only touches the suspects that it picks. No two blocks overlap, no session's block is ever free space, and a resize copies only between its own two blocks.
- **No session is packed early.** `pack_idle` leaves a session exactly as it was until the idle time that was given to `Heaps.new` has passed since its start or its last turn. No other call marks a session as packed, shrinks its heap to less than twice what it uses, or makes one seem to have been idle for longer.
- **`pack_idle` leaves each heap that it packs at exactly its live size.** That's the `capacity` that `heap_size` reports, and not what the session costs the process.
- **A collection keeps just what the root leads to,** with the same contents and sharing. It skips its copying only when there's no garbage. Growing a heap changes none of its objects.
- **A text's count equals the claims on it across all sessions,** after every call. `end` lowers each count by just that session's claims. A text isn't freed or changed while its count is above 0, and a retired one is freed with its last claim.
- **A text stays as it was published until it's retired,** even with no claims, and a new claim reads just that text.
- **A session with a dead claim is always a suspect.** If `collect_suspects` returns less than its limit, no dead claim is left.
- **`start` gives a root the fields that were asked for,** and they all hold nothing.
- **A new copy has just the bytes, claims and sizes that its original had,** in a block of its own. Every session that was there, including the original, keeps its heap, its deadline and its idle time. The copy's idle time and limits run from the copying. The two are then kept apart as any sessions are, and each one's claims keep its texts.
- **A copy is refused if its original isn't there or is overdue.** Otherwise it can only be refused with `:too_many_sessions`. A refused copy changes nothing.
- **A new object or a field reads back as it was written,** right after the call that wrote it. That call changes no other field or object. A reference from another turn is refused.
- **An ended session's id never comes back.** `turn`, `collect` and `end` refuse it, and then change nothing, so a second `end` releases nothing. `collect` and `end` refuse no session that's there.
- **An ended session's place is reused.** The table of sessions only grows, by one place, when each that it has is in use or has served 2^31 sessions.
- **An id or a reference from a `Heaps` with another tag is refused.**
- **A deadline is when the first limit runs out.** The limits are those given to `Heaps.new`. Both run from a session's start, only its own turns restart the silence limit, and nothing restarts the call limit. `deadline` and `next_deadline` give exactly the moment from which that session, or any, is overdue.
- **No session is timed out, or refused as timed out, before its deadline.** A turn whose time is at or after the deadline is refused, its work isn't run, and nothing changes.
- **Each session that's timed out gets exactly one parting turn,** and no other gets any. That turn is told the right id and reason, and finds the heap just as it was when `time_out` was called.
- **Timing out releases each of a session's claims once,** even if its parting turn fails. Every session that's left keeps its heap, its deadline and its idle time.
- **`time_out` ends the sessions with the earliest deadlines.** It returns how many it ended, and if that's less than its limit, no overdue session is left.

The main claims are in tinyheaps.stet and proved.stet. rules.stet, shape.stet, inventory.stet, moves.stet and deadlines.stet define most of their terms, and proofs/ has the lemmas. `stet prove` takes about three minutes.

### Where the proofs stop
- They cover calls that return or are refused. They don't rule out a panic, or a call that never ends.
- A turn, or a parting turn, is proved for a closure that makes any list of `Turn`'s calls, in proved.stet. That the list is complete is only tested: test/interface.sh fails if it lacks a public call that could change a turn or give out a reference. Swapping two `Turn`s isn't one of those calls, and is checked as it runs.
- The proofs count parting turns as calls of `hand_over`, a one-line helper. That it calls the work once, with what it was given, is only tested.
- What's proved of objects, counts and suspects holds as long as no turn is given a reference from another `Heaps` with the same tag. Nothing checks that. Even then, other sessions' heaps stay unchanged.

## What's checked as it runs
A session doesn't *read* another's objects. The collector and a turn are only ever given one heap's block, and each read is checked against that block's bounds. It's proved that the block overlaps no other, and a test fills a heap's neighbors with noise.

After every turn or parting turn, the package panics if the work has swapped its `Turn` with that of another `Heaps`. It can only tell if their tags differ.

## What's only tested
The tests compare the package with a plain version after each of many generated steps, and run 100,000 sessions. They cover what's proved, and also that:
- No call panics, and a fair call isn't refused. For one, a start or a copy isn't refused with `:too_many_sessions` while there's room.
- A turn finds its session's state as the last turn left it. Opening, collecting and closing a heap are each proved to keep it, but no claim covers the whole way from one turn to the next.
- Every idle session does get packed, longest idle first, and `next_pack_time` says when.
- Until it next allocates, a heap that was packed never grows, and it can only shrink once a turn has dropped something.
- Within one call of `time_out`, parting turns come in the order of their deadlines, and one that fails stops the call and has its failure passed on.
- Suspects are picked in the order given above, so each is picked in the end even with a small limit. So is a caller who keeps being copied and ended, and they don't hold up the others.
- A busy heap grows, shrinks and is collected at the sizes in NOTES.md, up to the 512 MiB limit.
- A heap is collected after a turn that ran out of room.
- A copy is only a suspect if its original is.
- `pack_idle` and `collect_suspects` do nothing to a heap besides the proved pack or collection.
- The process stays within the bound under Memory. test/memory.sh measures equal sizes, drawn mixes of up to 32 KB, rising sizes, and callers who drop garbage.
- A text that was cut down costs about its own length.
- The quiet loads cost the process at most 140 bytes a session, or 180 with limits, and the process doesn't grow as millions of callers come and go, are copied or are timed out. test/memory.sh measures both, and allows 10 s of the processor for timing out 2,940,000.
- The totals of bytes are right, and the arena loses no space.
- A freed text's id doesn't reach the text that takes its place.
- A `Heaps` can only be made by `Heaps.new`, and a program that gives it no tag doesn't build.

test/outside.sh adds the package to a new project. It runs this page's example there, and a program that uses every public name.
