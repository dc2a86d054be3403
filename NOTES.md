# Notes

## Rules that must always hold
Rules 1 to 4 hold however the curve is searched for. They're about the samples that are judged: my
span's, from its first reading to its last, with missed readings filled in, and less the offset if I
have it removed.

1. The error at each window length is the largest max-minus-min spread that a direct scan of every
   position would find.
2. The error never decreases as the window grows.
3. At any interval or rate, my capture fails if, and only if, some window's error exceeds the mask
   at that window's exact observation time. Its limit is a straight line on log-log axes between
   its breakpoints.
4. No window stands worse against the mask than the one that's named as the worst, and it's placed
   at the earliest position that has its error.
5. A mask is refused if its breakpoints don't increase strictly, or a limit isn't positive.
6. Once my upload or recheck is accepted, it's kept and gets its verdict, even if the server
   crashes. A damaged file may make it `lost`, but never gives me a wrong verdict, or leaves me
   waiting forever.
7. Nobody else can see or change my captures.
8. The same phase errors give the same curve and verdict, whichever unit I write them in, and no
   upload is judged in a unit that I didn't name.
9. Nothing outside my span affects its curve, verdict or offset.
10. With the offset removed, adding a steady ramp of whole femtoseconds a sample changes neither the
    curve nor the verdict.
11. A recheck gives the answers that a fresh upload would. It never changes the original, and
    deleting either one, at any moment after the 202, leaves the other whole.
12. A setting that I misspell, or send after the file or in the URL, can't change a verdict unseen.
13. A missed reading never changes another sample's time, or another reading's value. Each one in
    my span is counted exactly once, in `filled` or in `left_out`.

## Other rules
### The order of refusals
An upload or a recheck that has several faults is refused for the first of these:

1. A form with no file in the field `capture` (`bad_capture`).
2. A bad interval or rate (`bad_interval`), then `bad_mask`, then `bad_unit`.
3. A bad line (`bad_capture`) or a sample too many (`too_large`), whichever comes first in the file.
4. A rate after the file of a form that had an interval, or the other way round (`bad_interval`).
5. Either fault of 3 in a last line that has no ending, then under two readings (`bad_capture`).
6. An interval at which the file would last over 292 years (`bad_interval`).
7. A query parameter, by its decoded name, and then a field that's unknown or late (`bad_field`).
8. A bad value of `from_s` or `to_s` (`bad_span`), then of `remove_offset` (`bad_offset`). Giving
   one of them twice before the file counts as a bad value.
9. A span with under two readings (`bad_span`).
10. Samples that are too far apart to have an offset removed (`bad_offset`).
11. A mask that judges none of the windows (`outside_mask`), so that nothing passes by default.
12. A member's files taking too much space (`over_quota`).

### Settings and files
- A form that has both `interval_s` and `rate_hz` is refused even if one is empty.
- A rate goes by its value, as an interval does, so `30.0` and `1e3` are whole numbers.
- A sample with digits below a femtosecond is rounded to the nearest, or the even one of two. An
  interval or a breakpoint with too many decimal places is refused instead.
- A line that's neither a number nor `nan` refuses the whole capture. Blank lines are skipped.
- The limits of 20 million samples and 292 years are on the whole file, whatever its span. `to_s`
  has no upper limit.
- A run of missed readings may be of any length. It's filled from its two readings once they've been
  rounded to femtoseconds, and before any offset is removed.
- An upload or a recheck that's sent twice makes two captures, even with the same `idempotency-key`.

### Rechecks
- A recheck's values have the JSON types that a capture shows, so `"2"` isn't a time, and `"true"`
  isn't true. `{}` checks the file again as it is.
- A recheck whose original is deleted before the 202 may get 404. One whose original's stored file
  is damaged before it has all been read gets 500, and makes no capture.
- `recheck_of` keeps its id after that capture is deleted.

### Checks
- The deques needn't pass over every sample for every window length, so long as the answers are
  theirs, in at most linear time a length.
- Four checks run at once, and at most two of them are one member's. A check has no time limit, and
  deleting its capture stops it.
- A check that runs out of memory or disk stays `pending`, and is tried again at least once an hour.
- A capture's status becomes `lost` if its copy in DATA/unchecked is missing or damaged when it's
  checked, as when a backup is restored. Its file can still be downloaded, and rechecked. A copy
  that the disk can't read is tried ten times first, which takes about ten minutes.

### Storage
- A member's 32 GiB counts their files, and their curves by their stored size and not their CSV's.
  Only an upload or a recheck is ever refused for being over it. It leaves out masks, of which one
  member can keep 450 MB in memory, uploads under way, and the copies in DATA/unchecked, which can
  be four times their files' size.
- Deleting a capture may cut short a download of its curve. A deleted curve can stay in the store's
  files for a day, as the rest of a capture's record can.
- Deleting an account deletes its captures.

### Earlier releases' data
- A capture keeps the result that it was given. Earlier releases rounded a limit to the nearest
  femtosecond, so its last digits there may differ from the curve's.
- Captures that were stored before uploads named a unit are in `ns`, and have no rate.
- A packed copy from before they had checksums isn't trusted. Its capture is judged from its stored
  file, and is `lost` only if that's damaged, or the copy's first byte or summary is.
