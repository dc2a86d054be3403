# Reviews

## 2027-01-07, at 789f1c9
I found no wrong answer, lost capture or panic, and two bugs in speed.

**What I tried,** on the built server:
- About 17,000 drawn uploads and rechecks of up to 80,000 samples, against an exact model with a
  direct scan. They mixed missed readings, spans, offsets, units, rates, masks and values up to
  1,000 s. Every curve, verdict, worst window, sampled limit and refusal agreed.
- Odd text and settings, a form cut short, a stranger on a capture's routes, data reached through a
  link, and 20 million samples in a file of 1.06 GB.
- Six callers at once through six kills of the server. All 624 accepted captures got their curves.
- The time for about 300 simulated days, with and without missed readings.

### Bugs
Both use `unit=ns`, `rate_hz=30` and the mask (1 s, 10 ns) to (4 s, 40 ns). Times are on four cores,
from the start of the upload until the verdict. This Python makes a day's lines, for a clock that's
`ppb` off frequency and a counter that reads in ticks of `tick` ns:

    import random
    def day(tick, ppb, noise, form):
        g = random.Random(1)
        return [form % (tick * round((ppb * i / 30 + g.gauss(0, noise)) / tick))
                for i in range(2_592_000)]

**1. An ordinary day takes a minute or more if its counter's tick isn't a round number.**
- Input: `day(1000 / 240, 10, 0.3, '%.3f')`, a noisy clock that's steadily 10 ppb fast, read by a
  240 MHz counter. It has no `nan`.
- Right: a second or less. README.md gives 0.15 s for a day that's off frequency, and warns only of
  noiseless ramps, jumps of whole seconds and filled runs of millions. The same clock on a 250 MHz
  counter, `day(4, 10, 0.3, '%.3f')`, takes 0.14 s.
- Seen: 55 s. It took 39 s at 1 ppb, 86 s with `'%.6f'`, and 29 s with `'%.0f'`. Similar days with
  ticks of 1000 / 300 and 100 / 1024 ns took 70 s each, and two others were still `pending` after
  100 s. Six hours took 3.6 s and twelve took 12.7 s, so a week would take most of an hour (not
  run). Behind two such days, the same member's three-line capture waited 111 s.

**2. Thousands of missed readings can make a day take 15 to 30 times as long.** It's seconds and not
minutes, but the ticket says that such a day "should take about as long as one with none".
README.md says twice as long, or four times with runs of 3,000, and that they make little difference
with the offset removed. In each row, `g = random.Random(2)`, and then for each run of n,
`a = g.randrange(1, len(lines) - n)` and `lines[a:a + n] = ['nan'] * n`.

| Lines | `remove_offset` | Missed | With none | With them |
|-|-|-|-|-|
| `day(1000, 20000, 0.3, '%d')` | true | 30 runs of 300 | 0.17 s | 5.2 s |
| `day(1, 50, 0.02, '%d')` | false | 5,000 runs of 1 | 0.10 s | 1.8 s |
| `day(10, 120, 0.02, '%d')` | false | 5,000 runs of 1 | 0.09 s | 1.2 to 1.5 s |

### For the owner to decide
These follow the ticket, README.md or NOTES.md, but could hurt a user. The files of a few lines have
`unit=ns`, `interval_s=1` and the mask above.
- **A counter that dies early gives a clean pass.** `0 1 2 3 4` and 86,395 of `nan` is `passed`,
  with `filled` 0 and `covers_mask` true. README.md says to look at `filled`, but only `samples`,
  which is 5, shows that the day wasn't judged. Should a result count what was left out?
- **A span's edge can hide a step in the same way.** `0 nan nan 900 901 902 903 904` fails. With
  `from_s=1` it passes with `filled` 0, though the run lies in the span. This is NOTES.md's open
  question.
- **A pass can be nearly all filled.** `0`, 86,398 of `nan` and `500` is `passed`, with
  `covers_mask` true. Should there be a longest run?
- **A pass may rest on the wrong unit, or on part of the mask.** `0 135e-9 0 0 0`, which is in
  seconds, passes as `ns`. `0 9` passes, with `covers_mask` false.
- **A check has no time limit, and anyone may sign up.** `0`, 19,999,998 of `nan` and `12345.678`
  took 53 s at 30 a second. Two members with slow captures could hold all four workers.
- **A capture whose work file has gone stays `lost`,** though its file is whole. I removed one, and
  a recheck then got a verdict. Should the server do that by itself?

## 2027-01-07, at 921b63c
I found three more bugs: one in speed, and two that need a damaged file in DATA. With DATA left
alone, I found no wrong answer, lost capture or panic.

**What I tried,** on the built server, where the review above didn't look:
- The time for 22 more kinds of day, with and without the offset removed: regular wander, wrapped
  phase, repeated readings and numbers of few digits.
- 71,072 limits of drawn masks, with times and limits from the least to the most that's allowed,
  against 70-digit logarithms. Thirty were a femtosecond high, all within README.md's part in 10^25.
- Seven captures of 300,000 to 20 million samples, against a separate deque pass at 20 lengths each.
  Two had curves so large that they were kept as files. All read the same after a restart.
- 400 resumed downloads, 40 downloads and 40 rechecks at once, huge exponents, and 16 callers racing
  to the limit of 10,000 captures, and then every page of their list.
- Dropped connections, logging out or leaving during an upload, deleting during a check, SIGTERM
  while busy, two servers on one DATA, 128 to 512 MB of memory, and another member's slow checks.
- Stored files and work files that were cut short or changed. I didn't try a full disk.

### Bugs
All use the mask (1 s, 10 ns) to (4 s, 40 ns).

**1. A noisy day that's off frequency takes up to 90 s if it has a regular pattern.**
- Input: `unit=ns`, `rate_hz=30`, and each row below, where `t` is in seconds:

      import random
      from math import sin, tau
      def day(phase, noise, form='%.3f'):
          g = random.Random(1)
          return [form % (phase(i / 30) + g.gauss(0, noise)) for i in range(2_592_000)]

- Right: a second or less. Each takes 0.35 to 0.63 s without its pattern. README.md's warning about
  a regular wobble is only for a noiseless ramp.
- Seen: the times below, on four cores. The last row took 1.7 s for six hours and 6.6 s for twelve,
  so a week of it would take about 20 minutes (not run). With `remove_offset=true` each took under
  0.4 s. This is like bug 1 above, but needs no odd tick, so try a cure for that one on these too.

| The clock | Lines | Time |
|-|-|-|
| 4.6 ppm fast, printed with a plain `%e` | `day(lambda t: 4600.123 * t, 0.3, '%e')` | 90 s |
| 10 ppb fast, with a new reading once a second | line i is line `i - i % 30` of `day(lambda t: 10 * t, 0.3)` | 82 s |
| 5 ppb fast, against a GPS receiver's sawtooth | `day(lambda t: 5 * t + 3.1 * t % 20.8, 0.05)` | 35 s |
| 100 ppb fast, with sine wander at 0.01 Hz | `day(lambda t: 100 * t + 500 * sin(tau * t / 100), 0.05)` | 26 s |

**2. A recheck can judge, and keep, bytes that were never uploaded.** The stored file has to change
during the recheck, so it would be rare. It happened in four tries out of four.
- Input: upload 2,592,000 lines of `0` with `unit=s` and `rate_hz=30`, which passes. Recheck it with
  `{}`. As soon as a new file shows in DATA/unchecked, write `1` over byte 5,183,000 of the
  original's file in DATA/blobs.
- Right: 500 and no capture, as NOTES.md says of a damaged file, or else `passed`. README.md says
  that it's checked on every call that "a recheck reads the very bytes that were uploaded". Damage
  from before the recheck does get 500.
- Seen: 202, and then `failed`, with an error of 1 s. The new capture's file downloads whole with no
  warning, while the original's download is cut off as damaged.

**3. A damaged work file that begins with 0xff panics its check, which stays `pending`.**
- Input: with two of bug 1's days being checked, have the same member upload `0 1 2 3 4` with
  `unit=ns` and `interval_s=1`. Write 0xff over the first byte of its file in DATA/unchecked, or
  over all of it, as erased flash reads. Then delete the two days.
- Right: `lost`, as NOTES.md says of a damaged copy. That's what three other first bytes gave.
- Seen: each of seven tries panicked, with `Where at src/packed_samples.stet:270 (not a valid
  Spread)`, and was set to be tried again. It was still `pending` after a restart. A recheck passed.

### For the owner to decide
These have `unit=ns`, `interval_s=1` and the mask above, unless they say otherwise.
- **A comment that ends in a bare CR hides the reading after it.** `0\n# relock\r99\n0\n0\n0\n0\n`
  is `passed`, with 5 samples, though an editor may show the 99 on its own line. Should a bare CR
  be refused?
- **A file that's cut off in a number is judged as it stands.** With `unit=s`, four lines near
  `1.2e-9` and then `1.2` with no newline are `failed`, with an error of 1.2 s. A copy of a log
  that's still being written could end so. Should a result say that its last line had no ending?
- **`covers_mask` looks only at the mask's ends.** Under (1 s, 100 ns), (1.5 s, 10 ns) and (2 s,
  100 ns), `0 50 0 50 0` is `passed` with `covers_mask` true, though no window falls in the dip.
- **A work file isn't tied to its capture.** I copied the waiting file of `0 1 2 3 4` over that of
  `0 100 200 300 400`, which then `passed`. It takes someone who can write to DATA.
