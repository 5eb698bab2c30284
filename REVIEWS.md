# Reviews

## 2027-01-08, at 77ab0cb
One bug, in what a paused session costs. I found no wrong answer, lost state or panic.

### Bug: at many sizes, packing saves little or no memory
**Input.** Start 100,000 sessions a millisecond apart, and pack them from a timer, as README.md advises. Only about 5,000 are ever waiting to be packed.

```stet
var heaps = Heaps.new(idle_time: 5s, tag: 1), now = Clock.monotonic()
for caller in 1..=100_000 {
  now += 1ms
  _ = heaps.start(root_fields: live_bytes / 4 - 1, now: now)
  if caller % 100 == 0 { heaps.pack_idle(now) }
}

heaps.pack_idle(now + 5s)
```
Read `runtime.read(:resident)` before and after, as bench/memory.stet does, with a new process for each size.

**The right answer.** The process grows by the live bytes and about 50 more for each session. README.md says that "a paused session costs 40 to 50 bytes besides its live objects", and that what packing frees "goes to other sessions". SPEC.md says that "overhead per session must stay tiny", and so does rule 9 of NOTES.md. The README's exception, for sessions that are all busy at once, doesn't apply.

**What it did.** A paused session cost up to twice its live size. These are the bytes that the process grew by for each:

| Live bytes | Should be about | Packing every 1 ms | Every 100 ms, as above | Never packing |
|-:|-:|-:|-:|-:|
| 64, which test/memory.sh uses | 114 | 108 | 108 | 359 |
| 88 | 138 | 140 | 184 | 359 |
| 132 | 182 | 203 | 292 | 359 |
| 260 | 310 | 329 | 552 | 606 |
| 600 | 650 | 757 | 1,086 | 1,108 |
| 1,400 | 1,450 | 2,120 | 2,144 | 2,136 |
| 2,052 | 2,102 | 4,207 | 4,216 | 4,193 |
| 8,004 | 8,054 | 9,454 | 9,455 | 9,491 |

So at 2,052 bytes, the process takes 422 MB while `heap_bytes()` reports 205 MB, and it would take no more if nothing were ever packed.

The sizes needn't be equal, or come from the root. When a turn stored a phone number and a blob of random length, sessions of 300 to 500 bytes cost 171 more than their live size, and those of 2,100 to 3,000 cost 1,669 more. With a wide mix, of 32 to 1,000 bytes, it was only 71.

### For the owner to decide
README.md or NOTES.md allows each of these, but they could hurt a user. I saw each happen.
- **One wrong time stops packing and timing out for every later caller.** Start a session a day ahead and end it, and then start one at the right time, with limits of 60 and 180 s. Its deadline is 86,460 s away, and 23 hours later it's neither packed nor timed out. No call undoes that. Should there be a way back?
- **A caller who was told that they'd timed out can carry on.** With a silence limit of 60 s, a turn at 61 is refused. One at 59 that arrives after it goes ahead, and moves the deadline to 119. A program that hung up at the refusal then gets that bill a minute late.
- **A parting turn that fails loses the state that its bill needed,** since the session ends all the same.
- **Two `Heaps` with the same tag give one caller another's state.** An id from one read the phone number of a session in the other, with no warning.
- **Redialing can keep a retired text in memory.** A session with a dead claim was copied and ended before each `collect_suspects(limit: 1)`, while a new caller took its old place and three others stayed suspects. With no packing, the text was still there after 100,000 calls. This is the second open question in NOTES.md, and is unlikely to happen by accident.
- **Above 384 MiB, every turn that leaves any garbage pays for a whole collection.** Replacing one large number took 0.4 s a turn in a heap of 420 MB, and under a microsecond in one of 360 MB.

### What else I tried
I called the package from another project. None of these went wrong:
- 51 million random steps, on 1 to 100,000 sessions, checked against a model of my own. They mixed starts, copies, turns, retiring texts, packing and collecting in small batches, and timing out, with tied times and times out of order. Heaps had cycles, and crossed 4 KB both ways.
- Up to 79 million callers coming and going, with a steady number present. Memory stayed bounded.
- 1,100,000 heaps of 4 KB, which overflow the arena, each packed, copied and read back.
- A heap of exactly 512 MiB that ends in an empty record, copied, packed and timed out, and roots that are too large.
- A root with no fields, an empty text, Amharic and zero bytes in a blob, and fields at -1 and the ends of Int.
- 300 MB of retired texts that only a copy claimed. They were freed when it ended, and the room was reused.
