// Checks the built server's whole curves and verdicts, for captures of several blocks.
import random
import web
import ./client { Worst, checked, served_errors, upload }

// A clock with noise and an offset in frequency, which may step, spike, change its frequency and
// stick. Some of those come at the edges of the server's blocks. One in four needs over 32 bits.
fn failing_clock(seed: Int) -> List<Int> {
  var rng = random.new(u64(seed)), phase = 0, samples = List<Int>()
  count = 4_096 * (2 + seed % 6) + [-1, 0, 1, rng.below(4_096)][rng.below(4)]
  (noise, walk) = (1 << rng.below(10), [0, 0, 1, 20][rng.below(4)])
  var frequency = [0, 0, 3, -200][rng.below(4)]
  for _ in 0..count {
    phase += frequency + rng.below(2 * walk + 1) - walk
    samples.push(phase + rng.below(noise))
  }

  for _ in 0..1 + rng.below(6) {
    edge = 4_096 * rng.below(count / 4_096 + 1) - rng.below(2)
    from = if rng.below(3) == 0 { edge.clamp(0, count - 1) } else { rng.below(count) }
    size = (rng.below(2_001) - 1_000) * (1 << rng.below(8))
    match rng.below(4) {
      0 => for at in from..count { samples[at] += size }
      1 => samples[from] += size
      2 => for at in from..count { samples[at] += (at - from) * size / 1_000 }
      else => for at in from..min(from + size.abs(), count) { samples[at] = samples[from] }
    }
  }

  gain = if seed % 4 == 3 { 10_000 } else { 1 }
  List.filled_by(count, at => samples[at] * gain + at % min(gain, 3))
}

// The error at every length, from every pair of samples.
simd fn whole_curve(samples: [Int]) -> List<Int> {
  var errors = List<Int>(), largest = 0
  for lag in 0..samples.size {
    (earlier, later) = (samples[..samples.size - lag], samples[lag..])
    for at in 0..later.size {
      largest = max(largest, max(later[at] -% earlier[at], earlier[at] -% later[at]))
    }

    errors.push(largest)
  }

  errors
}

// Compares every row of each curve, and the whole verdict.
fn check_failing_clocks(api: web.Client) {
  for seed in 0..24 {
    samples = failing_clock(seed)
    errors = whole_curve(samples)

    // The mask is level, so the worst window is the first with the error at its end. That's a
    // nanosecond over it, or just on it.
    longest = [10, 5_000, samples.size - 1][seed / 8]
    (error, status) = (errors[longest], if seed % 8 < 4 { "failed" } else { "passed" })
    limit = if status == "failed" { error - 1 } else { error }
    mask = "[\{\"tau_s\":1,\"limit_ns\":{limit}},\{\"tau_s\":{longest},\"limit_ns\":{limit}}]"
    id = upload(api, samples.map(phase => "{phase}").join("\n"), mask)
    capture = checked(api, id)

    windows = List.filled_by(samples.size - 1, k => k + 1)
    if served_errors(api, id, windows) != errors[1..].map(it => F64(it)) {
      panic("the curve of failing clock {seed} is wrong")
    }

    // No shorter window has the error, so a window that has it has it at its two ends.
    window = errors.partition_point(it => it < error)
    var start = 0
    while (samples[start + window] - samples[start]).abs() < error { start += 1 }
    worst = Worst { window, mtie_ns: F64(error), starts_at_s: F64(start) }
    if capture.status != status or capture.result?.worst != worst {
      panic("the verdict on failing clock {seed} is wrong")
    }
  }
}

fn main() {
  server = client.start()
  check_failing_clocks(client.sign_in("/join"))
  client.stop(server)
}
