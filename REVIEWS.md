# Reviews

## 2027-01-07, at 789f1c9
I found no wrong answer, lost capture or panic, and two bugs in speed.

**What I tried,** on the built server:
- About 17,000 drawn uploads and rechecks of up to 80,000 samples, against an exact model with a
  direct scan. They mixed missed readings, spans, offsets, units, rates, masks and values up to
  1,000 s. Every curve, verdict, worst window, sampled limit and refusal agreed.
- Odd text and settings, a form cut short, a stranger on a capture's routes, data reached through a
  link, and 20 million samples in a file of 1.06 GB.
- Six callers at once through six kills of the server. All 624 accepted captures got their curves.
- The time for about 300 simulated days, with and without missed readings.

### Bugs
Both use `unit=ns`, `rate_hz=30` and the mask (1 s, 10 ns) to (4 s, 40 ns). Times are on four cores,
from the start of the upload until the verdict. This Python makes a day's lines, for a clock that's
`ppb` off frequency and a counter that reads in ticks of `tick` ns:

    import random
    def day(tick, ppb, noise, form):
        g = random.Random(1)
        return [form % (tick * round((ppb * i / 30 + g.gauss(0, noise)) / tick))
                for i in range(2_592_000)]

**1. An ordinary day takes a minute or more if its counter's tick isn't a round number.**
- Input: `day(1000 / 240, 10, 0.3, '%.3f')`, a noisy clock that's steadily 10 ppb fast, read by a
  240 MHz counter. It has no `nan`.
- Right: a second or less. README.md gives 0.15 s for a day that's off frequency, and warns only of
  noiseless ramps, jumps of whole seconds and filled runs of millions. The same clock on a 250 MHz
  counter, `day(4, 10, 0.3, '%.3f')`, takes 0.14 s.
- Seen: 55 s. It took 39 s at 1 ppb, 86 s with `'%.6f'`, and 29 s with `'%.0f'`. Similar days with
  ticks of 1000 / 300 and 100 / 1024 ns took 70 s each, and two others were still `pending` after
  100 s. Six hours took 3.6 s and twelve took 12.7 s, so a week would take most of an hour (not
  run). Behind two such days, the same member's three-line capture waited 111 s.

**2. Thousands of missed readings can make a day take 15 to 30 times as long.** It's seconds and not
minutes, but the ticket says that such a day "should take about as long as one with none".
README.md says twice as long, or four times with runs of 3,000, and that they make little difference
with the offset removed. In each row, `g = random.Random(2)`, and then for each run of n,
`a = g.randrange(1, len(lines) - n)` and `lines[a:a + n] = ['nan'] * n`.

| Lines | `remove_offset` | Missed | With none | With them |
|-|-|-|-|-|
| `day(1000, 20000, 0.3, '%d')` | true | 30 runs of 300 | 0.17 s | 5.2 s |
| `day(1, 50, 0.02, '%d')` | false | 5,000 runs of 1 | 0.10 s | 1.8 s |
| `day(10, 120, 0.02, '%d')` | false | 5,000 runs of 1 | 0.09 s | 1.2 to 1.5 s |

### For the owner to decide
These follow the ticket, README.md or NOTES.md, but could hurt a user. The files of a few lines have
`unit=ns`, `interval_s=1` and the mask above.
- **A counter that dies early gives a clean pass.** `0 1 2 3 4` and 86,395 of `nan` is `passed`,
  with `filled` 0 and `covers_mask` true. README.md says to look at `filled`, but only `samples`,
  which is 5, shows that the day wasn't judged. Should a result count what was left out?
- **A span's edge can hide a step in the same way.** `0 nan nan 900 901 902 903 904` fails. With
  `from_s=1` it passes with `filled` 0, though the run lies in the span. This is NOTES.md's open
  question.
- **A pass can be nearly all filled.** `0`, 86,398 of `nan` and `500` is `passed`, with
  `covers_mask` true. Should there be a longest run?
- **A pass may rest on the wrong unit, or on part of the mask.** `0 135e-9 0 0 0`, which is in
  seconds, passes as `ns`. `0 9` passes, with `covers_mask` false.
- **A check has no time limit, and anyone may sign up.** `0`, 19,999,998 of `nan` and `12345.678`
  took 53 s at 30 a second. Two members with slow captures could hold all four workers.
- **A capture whose work file has gone stays `lost`,** though its file is whole. I removed one, and
  a recheck then got a verdict. Should the server do that by itself?
