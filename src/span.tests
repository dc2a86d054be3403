import ./units { Rate }

fn between(from: Time, to: Time) -> Span { Span { from, to: :at(to) } }

expect between(2, 6).places(:interval(1)) == Places { first: 2, last: 6 }
expect between(1.5, 6.9).places(:interval(1)) == Places { first: 2, last: 6 }
expect between(0.1, 0.133333333).places(:rate(30)) == Places { first: 3, last: 3 }
expect between(0.100000001, 0.133333334).places(:rate(30)) == Places { first: 4, last: 4 }

test "the latest time has a place, at the shortest step" {
  (latest, sampling) =
    (Seconds.units(Int.max_value()), each(Sampling.interval(0.000000001), :rate(1_000_000)))
  places = between(latest, latest).places(sampling)
  expect places.last >= Int.max_value() / 1_000 and places.in_batch([1, 2], 0).is_empty()
}

test "a span has the samples whose exact times are in it, in batches of any size" (
  rate: Rate,
  ends: [u8; 2],
  batch_size: u8,
) {
  // Each end is within a nanosecond or two of a sample's time.
  [from, to] = ends.map(end => max(Int(end) / 3 * 1_000_000_000 / rate + Int(end) % 3 - 1, 0))
    else panic("it has two ends")
  places = between(Seconds.units(from), Seconds.units(to)).places(:rate(rate))
  file = List<Phase>.filled_by(70, at => at)

  var found = List<Phase>()
  for batch in file.chunks(Int(batch_size) + 1) { found.extend(places.in_batch(batch, batch[0])) }
  expect found == file.filter(at => from * rate <= at * 1_000_000_000 <= to * rate)
}
