# Reviews

## 2027-01-08, at 77ab0cb
One bug, in what a paused session costs. I found no wrong answer, lost state or panic.

### Bug: at many sizes, packing saves little or no memory
**Input.** Start 100,000 sessions a millisecond apart, and pack them from a timer, as README.md advises. Only about 5,000 are ever waiting to be packed.

```stet
var heaps = Heaps.new(idle_time: 5s, tag: 1), now = Clock.monotonic()
for caller in 1..=100_000 {
  now += 1ms
  _ = heaps.start(root_fields: live_bytes / 4 - 1, now: now)
  if caller % 100 == 0 { heaps.pack_idle(now) }
}

heaps.pack_idle(now + 5s)
```
Read `runtime.read(:resident)` before and after, as bench/memory.stet does, with a new process for each size.

**The right answer.** The process grows by the live bytes and about 50 more for each session. README.md says that "a paused session costs 40 to 50 bytes besides its live objects", and that what packing frees "goes to other sessions". SPEC.md says that "overhead per session must stay tiny", and so does rule 9 of NOTES.md. The README's exception, for sessions that are all busy at once, doesn't apply.

**What it did.** A paused session cost up to twice its live size. These are the bytes that the process grew by for each:

| Live bytes | Should be about | Packing every 1 ms | Every 100 ms, as above | Never packing |
|-:|-:|-:|-:|-:|
| 64, which test/memory.sh uses | 114 | 108 | 108 | 359 |
| 88 | 138 | 140 | 184 | 359 |
| 132 | 182 | 203 | 292 | 359 |
| 260 | 310 | 329 | 552 | 606 |
| 600 | 650 | 757 | 1,086 | 1,108 |
| 1,400 | 1,450 | 2,120 | 2,144 | 2,136 |
| 2,052 | 2,102 | 4,207 | 4,216 | 4,193 |
| 8,004 | 8,054 | 9,454 | 9,455 | 9,491 |

So at 2,052 bytes, the process takes 422 MB while `heap_bytes()` reports 205 MB, and it would take no more if nothing were ever packed.

The sizes needn't be equal, or come from the root. When a turn stored a phone number and a blob of random length, sessions of 300 to 500 bytes cost 171 more than their live size, and those of 2,100 to 3,000 cost 1,669 more. With a wide mix, of 32 to 1,000 bytes, it was only 71.

### For the owner to decide
README.md or NOTES.md allows each of these, but they could hurt a user. I saw each happen.
- **One wrong time stops packing and timing out for every later caller.** Start a session a day ahead and end it, and then start one at the right time, with limits of 60 and 180 s. Its deadline is 86,460 s away, and 23 hours later it's neither packed nor timed out. No call undoes that. Should there be a way back?
- **A caller who was told that they'd timed out can carry on.** With a silence limit of 60 s, a turn at 61 is refused. One at 59 that arrives after it goes ahead, and moves the deadline to 119. A program that hung up at the refusal then gets that bill a minute late.
- **A parting turn that fails loses the state that its bill needed,** since the session ends all the same.
- **Two `Heaps` with the same tag give one caller another's state.** An id from one read the phone number of a session in the other, with no warning.
- **Redialing can keep a retired text in memory.** A session with a dead claim was copied and ended before each `collect_suspects(limit: 1)`, while a new caller took its old place and three others stayed suspects. With no packing, the text was still there after 100,000 calls. This is the second open question in NOTES.md, and is unlikely to happen by accident.
- **Above 384 MiB, every turn that leaves any garbage pays for a whole collection.** Replacing one large number took 0.4 s a turn in a heap of 420 MB, and under a microsecond in one of 360 MB.

### What else I tried
I called the package from another project. None of these went wrong:
- 51 million random steps, on 1 to 100,000 sessions, checked against a model of my own. They mixed starts, copies, turns, retiring texts, packing and collecting in small batches, and timing out, with tied times and times out of order. Heaps had cycles, and crossed 4 KB both ways.
- Up to 79 million callers coming and going, with a steady number present. Memory stayed bounded.
- 1,100,000 heaps of 4 KB, which overflow the arena, each packed, copied and read back.
- A heap of exactly 512 MiB that ends in an empty record, copied, packed and timed out, and roots that are too large.
- A root with no fields, an empty text, Amharic and zero bytes in a blob, and fields at -1 and the ends of Int.
- 300 MB of retired texts that only a copy claimed. They were freed when it ended, and the room was reused.

## 2027-01-08, at f265e06
A second review of the same code, which looked where the first didn't. Two small bugs, both against NOTES.md, and neither as costly as the one above. I found no wrong read, lost state or wrong count.

### Bug: a little garbage takes a paused session past rule 9's limit
**Input.** This is rule 9's own load, with one turn for each caller that makes a blob of 200 bytes and doesn't keep it. Read `runtime.read(:resident)` before and after, as above.

```stet
var heaps = Heaps.new(idle_time: 5s, tag: 1), now = Clock.monotonic()
request = "1".repeat(200)
for _ in 0..100_000 {
  now += 1ms
  session = heaps.start(root_fields: 15, now: now)
  heaps.turn(session, now, (edit turn) => { _ = turn.new_blob(request) })
  heaps.pack_idle(now)
}

heaps.pack_idle(now + 5s)
```

**The right answer.** At most 140 bytes a session, or 180 with limits, as rule 9 and README.md say. Each session has 64 live bytes throughout, and is packed 5 s after it starts.

**What it did.** These are the bytes that the process grew by for each. `heap_bytes()` was 6,400,000 at the end of every run.

| Each caller's turns | No limits | Both limits |
|-|-:|-:|
| One, that drops a blob of 188 bytes | 110 | 152 |
| One, that drops 189 to 444 bytes, as above | **145** | **186** |
| One, that drops 445 bytes | 109 | 156 |
| Five, 8 s apart, that each drop 40 bytes | **182** | **218** |
| Five, 8 s apart, that each drop 300 bytes | **240** | **285** |

With one turn, the excess is about 3 MB in all, and is no larger with a million sessions. The last two rows are callers who pause to read, as in SPEC.md. They have at most 25,000 heaps unpacked at once, so README.md's exception for all being busy doesn't cover them.

### Bug: a packed heap can change size without allocating
**Input.** With an idle time of 0, start a session with one field, store a blob of 1,000 bytes there, and pack it. Its capacity is 1,012. In another turn, set the field to `:nothing`. Then call `collect`.

**The right answer.** A capacity of 1,012. NOTES.md says that "a packed heap stays at its size until it next allocates", and README.md adds "even if it's collected".

**What it did.** `heap_size` gave a capacity of 256, with 8 used, which is neither its packed size nor its live size. That harms no caller, so it may be the rule that's wrong.

### For the owner to decide
Nothing rules these out, but they could hurt a user. I saw each happen.
- **Behind a `shared port`, a panic in one caller's turn ends every session.** README.md advises that setup, and doesn't warn of this. A turn that passed -1 to `new_record` ended the process with exit code 101, even inside `tasks.isolated`. A count that's too large is only refused.
- **One caller who's still reading a retired text makes README.md's timer collect all the other busy callers.** `retired_text_bytes()` stays above 0, so every press that claims a menu costs a collection, which can't free that text. 100,000 presses on 1,000 sessions took 178 ms in place of 10 ms with heaps of 8 KB, and 32 s in place of 4 ms with heaps of 1 MB. With 64 bytes it hardly matters.
- **An unfinished round of suspects keeps its order after all its sessions have ended.** I called `collect_suspects(limit: 1000)` once on 100,000 suspects, ended them all, and started 100,000 others a day later. The one with a dead claim on a retired text of 1 MB was collected by the 100th call, after those that claimed 4 bytes. Without the earlier call, it was collected by the first. NOTES.md allows that, but README.md says that the most text goes first, and its timer leaves rounds unfinished.
- **`text_bytes()` can be far below what the texts cost.** I published 200 texts that had each been cut from 1 MB to 2,000 bytes by `truncate`. It reported 400 KB, and the process had grown by 201 MB.
- **Ending the last session needn't give back what heaps above 4 KB took.** After 50,000 heaps of 12 to 24 KB were all timed out, the process still held 1 GB. Later sessions did reuse it.

### What else I tried
I called the package from another project, which `stet release` also accepts. None of these went wrong:
- More than 2^32 turns while 100 other sessions stayed packed. None was packed early or reported wrongly.
- More than 2^31 sessions in turn, which uses up a place in the table. The first id never came back.
- 32 tasks pressing, copying, packing and collecting through a `shared port` in a built program, and again with half of them stopped by a CPU limit.
- 625 mixes of times and limits at both ends of the clock. The only oddity is that `next_pack_time()` gives the clock's last moment for an idle time that would end after it.
- Every size of blob below 9,000 bytes, copied within a packed heap as it grew.
- Forging an id, reaching a turn's fields, copying a `Turn` or a `Heaps`, and calling a `Heaps` from inside its own turn. None of them builds.
- A million ids as the keys of a Map, and 24 waves of 50,000 callers whose sizes changed with each wave.
- The package's tests as JavaScript and as Wasm, the demo, and the ten busy minutes before and after copying was added. Those gave the same answers and memory, and the machine was too noisy to tell their times apart.
