import ./mask { Breakpoint }
import ./units { Nanoseconds, Seconds }

const ns = 1_000_000

fn line(from: (Seconds, Nanoseconds), to: (Seconds, Nanoseconds)) -> Mask {
  Mask([from, to].map(((tau_s, limit_ns)) => Breakpoint { tau_s, limit_ns }))
}

test "an error on the mask passes, and one a femtosecond above it fails" {
  mask = line((1, 10), (4, 40))
  on_mask = worst_window([0, 10 * ns, 20 * ns, 30 * ns, 40 * ns], :interval(1), mask)
  expect on_mask is some(tie) and tie.window == 1 and not tie.exceeds()

  above = worst_window([0, 10 * ns, 20 * ns, 30 * ns + 1, 40 * ns], :interval(1), mask)
  expect above is some(worst) and worst.window == 3 and worst.exceeds()
}

test "the worst window is the worst by ratio, and not by difference" {
  worst =
    worst_window([0, 20 * ns, 20 * ns, 20 * ns, 70 * ns], :interval(1), line((1, 10), (4, 40)))
  expect worst == Standing { window: 1, error: 20 * ns, limit: 10 * ns }
}

test "windows outside the mask aren't judged" {
  errors: List<Spread> = [0, 5 * ns, 6 * ns, 7 * ns, 900 * ns]
  expect worst_window(errors, :interval(1), line((2, 10), (3, 10)))?.window == 3
  expect worst_window(errors, :interval(1), line((2.1, 10), (2.9, 10))) is none
}

test "a mask can miss every window by being too short, too long or between two" {
  expect judges_any(4, :interval(1), line((4, 10), (9, 10)))
  expect not judges_any(4, :interval(1), line((0.1, 10), (0.9, 10)))
  expect not judges_any(4, :interval(1), line((4.1, 10), (9, 10)))
  expect not judges_any(4, :interval(1), line((2.1, 10), (2.9, 10)))
}

test "a capture covers the mask if it's both fine enough and long enough" {
  expect covers_mask(4, :interval(1), line((1, 10), (4, 10)))
  expect not covers_mask(4, :interval(1), line((0.9, 10), (4, 10)))
  expect not covers_mask(4, :interval(1), line((1, 10), (4.1, 10)))
}
