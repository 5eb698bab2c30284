# tinyheaps
tinyheaps is a Stet package for programs that keep a little state for each of a hundred thousand sessions. It was made for a phone menu, where most callers are pausing to read, and many are reading the same long Amharic or Oromo text. A paused caller with 64 bytes of state costs the process about 110 bytes in all.

## How it works
Each session has its own small **heap** of objects, which starts with one record, its **root**. You read and change a heap in a **turn**, such as one for each key press. Whatever the root leads to is live, and the rest is garbage. When a turn leaves a heap nearly full, the package **collects** it, which drops the garbage and touches no other session.

A long text is published once, outside all the heaps. A session that needs it takes a **claim**, which is a small counted reference to the text. When you **retire** a text, it's freed as soon as it has no claims.

A claim that has become garbage is **dead**, but it still counts until its heap is collected. A session that may hold a dead claim is a **suspect**, and you can have the suspects collected so that retired texts are freed sooner.

A busy heap has spare room to grow into. Once a session has gone without a turn for its **idle time**, you can have it **packed**, which collects its heap and shrinks it to exactly its live size. It grows again when it needs to.

## An example
With this package in a folder named tinyheaps, make a program beside it:

```sh
stet new menu tool empty
cd menu
stet add ../tinyheaps local/tinyheaps
```

Put this in src/main.stet:

```stet
import local/tinyheaps { Heaps }

fn main() {
  var heaps = Heaps.new(idle_time: 5s, tag: 1, silence_limit: 1m, call_limit: 3m)
  menu = heaps.publish("1. ቀሪ ሂሳብ  2. ጥቅል ይግዙ")

  // A caller dials. Their root keeps their phone number and the menu that they're reading.
  start = Clock.monotonic()
  session = heaps.start(root_fields: 2, now: start)
  heaps.turn(session, start, (edit turn) => {
    held = turn.new_claim(menu)
    turn.set(turn.root(), 0, :number(251_900_000_001))
    turn.set(turn.root(), 1, :text(held))
    Console.print(turn.text(held))
  })

  // The menu is withdrawn, but the caller's claim keeps it in memory.
  heaps.retire(menu)

  // The package reads no clock, so this example can skip ahead instead of waiting.
  for seconds in [1, 5, 60] {
    on_timer(edit heaps, start + seconds * 1s)
    Console.print("{seconds} s: {heaps.heap_bytes()} bytes of heaps, {heaps.text_bytes()} of texts")
  }
}

// Call this at least once a second. The limits keep each pause short.
fn on_timer(edit heaps: Heaps, now: MonotonicTime) {
  heaps.time_out(now, limit: 1000, (edit turn, _session, reason) => {
    if turn.get(turn.root(), 0) is :number(phone) { Console.print("bill +{phone}: {reason}") }
  })

  heaps.pack_idle(now, limit: 1000)
  if heaps.retired_text_bytes() > 0 { heaps.collect_suspects(limit: 1000) }
}
```

Then `stet run` prints:

```text
1. ቀሪ ሂሳብ  2. ጥቅል ይግዙ
1 s: 256 bytes of heaps, 43 of texts
5 s: 36 bytes of heaps, 43 of texts
bill +251900000001: silent
60 s: 0 bytes of heaps, 0 of texts
```

The caller's heap is packed after five seconds. After a minute of silence they're billed and their session ends, which frees the menu. demo/main.stet is a longer example, which `stet run demo/main.stet` runs from this folder.

## Using it
These are the calls on a `Heaps`, and `stet doc tinyheaps.stet` prints their signatures.

| Call | What it does |
|-|-|
| `publish(text)`, `retire(text)` | They add a shared text, and withdraw it. |
| `start(root_fields, now)` | It starts a session, whose root has that many empty fields. |
| `start_copy(original, now)` | It starts a session as a copy of another. |
| `turn(session, now, work)` | It runs `work` on the session's heap. |
| `end(session)` | It frees the heap, and releases its claims. |
| `time_out(now, limit, work)` | It ends overdue sessions, earliest deadline first. |
| `pack_idle(now, limit)` | It packs idle sessions, longest idle first. |
| `collect_suspects(limit)` | It collects suspects in rounds, each of which starts with those that claim the most text. |
| `collect(session)` | It collects one session now. |
| `deadline(session)`, `next_deadline()`, `next_pack_time()` | They say when a timer will have work, if it ever will. |
| `claim_count(text)` | It counts a text's claims, dead ones included, and is none once the text is freed. |
| `has(session)`, `heap_size(session)`, `session_count`, `heap_bytes()`, `text_bytes()`, `retired_text_bytes()` | They say what's there, and what it takes. |

A call with a `limit` handles at most that many sessions, and returns how many it did. A call that's refused fails with a `Refusal`, and changes nothing. If your own `work` fails, what it had already changed stays changed.

### In a turn
A turn has `root()`, and `get`, `set` and `field_count` for records. Each field holds one of these values.

| Value | Made by | Read by | Bytes in the heap, besides its field |
|-|-|-|-|
| `:nothing` | | | 0 |
| `:number(n)` | | | 0 from -2^30 to 2^30 - 1, and otherwise 12 |
| `:record(r)` | `new_record(fields)` | `get(r, field)` | 4, and 4 for each field |
| `:blob(b)` | `new_blob(bytes)` | `bytes(b)` | 4, and its bytes rounded up to a multiple of 4 |
| `:text(c)` | `new_claim(text)` | `text(c)`, `text_id(c)` | 12 |

Objects move between turns, so a reference lasts for just one, and is refused in any other with `:stale_reference`. To keep an object, store it where the root leads to it.

### Timing out
You may give `Heaps.new` a `silence_limit`, which each turn restarts, and a `call_limit`, which runs from a session's start. A session is **overdue** from the moment that either runs out, and its turns are then refused with `:timed_out`. `time_out` gives it one **parting turn**, in which you can read what its bill needs, and then ends it. That turn is told the session's id, and whether it was `:silent` or `:too_long`.

If a parting turn fails, its session ends all the same, so there's no second try at the bill. `time_out` passes the failure on, and the other overdue sessions wait for the next call.

### Dialing again
`start_copy` puts a caller who dials again back on the screen that they left. The copy has the original's objects, and claims of its own on the same texts. Its idle time and limits run from the copying. The original is left as it was, so `end` it, or let it time out. An overdue session can't be copied.

### Several tasks or cores
The package starts no tasks. To use it from several, keep it behind a `shared port`, as tests/tasks.tests does. For several cores, give each its own `Heaps`.

Give every `Heaps` a different `tag`, even one that replaces another, so that it refuses the others' ids and references. Between two with the same tag, a stray id reaches another caller's session, and a stray reference can damage the open heap or read what an earlier session left there.

## Speed and memory
bench/ten_minutes.stet runs ten busy minutes of a phone menu, with 7,200,000 key presses on 100,000 sessions. On one core of a virtual machine, that takes 1 to 2.5 seconds and about 34 MB, including all the packing and collecting. Deadlines add about 8% to the time.

Memory has a bound for 100,000 callers who start a millisecond apart, with an idle time of 5 s and packing at least once a second. Apart from the loads under [Limits](#limits), the process grows by no more than the sum of:
- the highest that `heap_bytes()` has been, plus a quarter, or plus a half if any heap exceeds 4 KB;
- 80 bytes a session, or 120 with a silence limit or a call limit.

This is what a session was measured to cost in all. Having both of those limits adds about 40 bytes.

| Live bytes | 64 | 132 | 600 | 2,052 | 8,004 | 16,388 |
|-|-:|-:|-:|-:|-:|-:|
| Cost | 109 | 205 | 690 | 2,248 | 8,267 | 21,345 |
| Bound | 172 | 252 | 857 | 2,775 | 12,100 | 25,915 |

## Limits
- **Behind a `shared port`, a panic in one turn ends the process,** and so every session. A negative count of fields is such a panic.
- **While anyone reads a retired text, the example's timer keeps collecting suspects in vain.** That hardly matters for tiny heaps, but with heaps of 1 MB, 100,000 presses took 32 s in place of 4 ms.
- **An unfinished round of suspects keeps its order, so the most text doesn't always go first.** If `collect_suspects` stops at its limit, the next call carries on with that round, even if other sessions have since taken its places.
- **A small limit may never catch up with callers who are copied without being ended.** A program that always copies whichever session hasn't been collected yet can keep a dead claim going. Any call of `collect_suspects` that returns less than its limit ends that.
- **A heap holds at most 512 MiB, and above 384 MiB, every turn that leaves garbage pays for a whole collection.** That took 0.4 s a turn in a heap of 420 MB. Garbage also waits for the end of its turn, so split very long work into several.
- **Packing doesn't give memory back to the system, or move other heaps.** Heaps of up to 16 KB share one arena, where freed room goes to other sessions, and which is only given back when the last session ends. So if 100,000 small sessions are all busy at once, the process keeps about 310 bytes for each.
- **The process may keep large heaps' memory after they end.** Each heap above 16 KB has memory of its own. Later sessions can reuse that, but the system may not get it back.
- **Two kinds of load can pass the bound on memory.**
  - Large heaps can't use the arena's free room. Among tiny callers, a burst of 6,000 with 8,196 live bytes, and then a trickle of 1,500 with 32,772, went 4% over. With mostly garbage in the burst, such a load went 18% over.
  - Callers who come back leave gaps between packed heaps, which can be too small for later, larger ones. In a simulation of the arena, the worst mix of sizes and repeated turns that was found went about 10% over.
- **One time that's far ahead delays packing and timing out.** A start, a copy or a turn counts as being no earlier than any before it. So after one that's a day ahead, no new session is packed or timed out for a day, and a turn keeps an older one from being packed, or timed out as silent, for as long.

## What's proved
`stet prove` shows that these rules hold for every call that returns or is refused. If times come out of order, idle times and limits run from the latest that a start, a copy or a turn has given.

**Sessions are kept apart.** Starting, copying, collecting, packing or ending a session, or giving it a turn, leaves every other heap where it was, with the same bytes. No two heaps overlap. An ended session's id is always refused, though its place is reused. A reference from another turn is refused too, and so is an id or a reference from a `Heaps` with another tag.

**Objects keep their contents.** A new root has the empty fields that were asked for. A new object or a field reads back as it was written, right after the call that wrote it, and that call changes no other. A collection keeps just what the root leads to, with the same contents and sharing. A copy has just its original's bytes, claims and sizes, and leaves the original as it was.

**Texts are counted exactly.** A text's count equals the claims on it across all sessions, and ending or timing out a session releases each of its claims once. A text stays as it was published until it's retired and has no claims, and is then freed. A session with a dead claim is always a suspect, and if `collect_suspects` returns less than its limit, no dead claim is left.

**No session is packed early.** `pack_idle` leaves a session alone until its idle time has passed, and leaves each heap that it packs at exactly its live size.

**No session is timed out early.** A deadline is when the first limit runs out. A turn is taken before then, and from then on is refused and changes nothing. `time_out` ends the sessions with the earliest deadlines, and if it returns less than its limit, none is left overdue. Each gets exactly one parting turn, with the right id and reason, and its heap as it was left.

Turns are proved for work that makes any list of `Turn`'s calls. What's proved of objects, counts and suspects assumes that no turn is given a reference from another `Heaps` with the same tag, and nothing checks that.

Two more rules are checked as the program runs. Each read is checked against its own heap's bounds, so no session reads another's objects. And the package panics if work swaps its `Turn` with that of a `Heaps` with another tag.

## What's only tested
The tests compare the package with a plain, slow version after each of many generated steps, and run 100,000 sessions through their whole lives. These things are tested, and not proved:
- A fair call ends, and neither panics nor is refused.
- A turn finds its session as the last turn left it. Each step between the two is proved, but not the whole way.
- Every idle session does get packed, in order, and `next_pack_time` says when.
- Suspects are picked in order, and each is reached in the end, even if its caller keeps being copied and ended. A copy is only a suspect if its original is.
- `pack_idle` and `collect_suspects` do nothing to a heap besides the proved pack or collection.
- Parting turns come in the order of their deadlines, and a failure stops them. The proofs count calls of a one-line helper, and it's only tested that this calls your work once.
- Heaps grow, shrink and are collected as NOTES.md says, and the reported totals of bytes are right.
- The process stays within the bound on memory, and doesn't grow or slow down as millions of callers come and go. A text costs about its own length.
- A freed text's id doesn't reach the text that takes its place.
- A `Heaps` can't be made without a tag, and the proofs' list of `Turn`'s calls is complete.

## Working on it
tinyheaps.stet has the public calls. It and proved.stet state most of what's proved, and NOTES.md has the finer rules. To check a change, run these, which take a few minutes:

    stet prove --thorough
    stet test --thorough --scripts

bench/main.stet times each operation, bench/unusual.stet times loads that are unlike a phone menu, and bench/memory/ measures memory. package.counts tells the compiler which branches are common, which gains about 4%. After changing the busy code, make it again:

    stet build bench/ten_minutes.stet -o tmp/bench --profile --for-package -- sh -c 'tmp/bench && tmp/bench 60 180'
