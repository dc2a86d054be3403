// Intervals and rates: each window is judged at its exact time.
import io
import json
import multipart
import sim
import server/scenarios
import ../mask { Breakpoint }
import ../units { Nanoseconds, Rate, Seconds }
import ./helpers {
  capture_file, checked, curve_heading, is_refused, judged, post_form, sign_up, upload, usual_mask,
  with_server, work_folder,
}

test "at 30 samples a second, window 30 is judged at 1 s" with scenarios {
  with_server(() => {
    (ann, samples) = (sign_up("ann"), "0\n".repeat(60) + "10.2\n".repeat(61))
    shown = judged(ann, samples, "rate_hz=30")
    expect shown.text_at("status") == "failed" and shown.json_at("result.covers_mask") == "true"
    expect shown.json_at("result.worst")
      == `{"window":30,"tau_s":1.000000000,"mtie_ns":10.200000,"limit_ns":10.000000,"starts_at_s":1.000000000}`
    expect shown.json_at("rate_hz") == "30" and shown.json_at("interval_s") == "0.033333333"

    // An interval means just what it says.
    near = judged(ann, samples, "interval_s=0.033333333")
    expect near.text_at("status") == "passed" and near.json_at("result.covers_mask") == "false"
    expect near.int_at("result.worst.window") == 31 and near.json_at("rate_hz") == "null"
  })
}

test "at a rate, a capture that lies exactly on the mask passes" with scenarios {
  with_server(() => {
    ann = sign_up("ann")
    mask = `[{"tau_s":0.1,"limit_ns":3},{"tau_s":1,"limit_ns":30}]`
    id = upload(ann, List.filled_by(31, at => "{at}").join("\n"), "rate_hz=30 mask={mask}")
      .text_at("id")
    shown = checked(ann, id)
    expect shown.text_at("status") == "passed" and shown.json_at("result.covers_mask") == "true"
    expect shown.json_at("result.worst")
      == `{"window":3,"tau_s":0.100000000,"mtie_ns":3.000000,"limit_ns":3.000000,"starts_at_s":0.000000000}`

    csv = ann.get("/captures/{id}/curve").body
    expect csv.contains("\n2,0.066666667,2.000000,\n")
    expect csv.contains("\n4,0.133333333,4.000000,4.000000\n")
  })
}

// Windows 1 and 3 are half a nanosecond inside the mask's ends.
test "a time that's shown as a breakpoint's isn't judged as if it were" with scenarios {
  with_server(() => {
    (ann, samples) = (sign_up("ann"), "0\n1\n2\n3\n")
    (first, last) = (`{"tau_s":0.000976562,"limit_ns":5}`, `{"tau_s":0.002929688,"limit_ns":5}`)
    id = upload(ann, samples, "rate_hz=1024 mask=[{first},{last}]").text_at("id")
    shown = checked(ann, id)
    expect shown.text_at("status") == "passed" and shown.json_at("result.covers_mask") == "false"
    expect shown.json_at("interval_s") == "0.000976562"
    expect ann.get("/captures/{id}/curve").body.lines() == [
      curve_heading,
      "1,0.000976562,1.000000,5.000000",
      "2,0.001953125,2.000000,5.000000",
      "3,0.002929688,3.000000,5.000000",
    ]

    expect is_refused(upload(ann, samples, "rate_hz=1024 mask=[{first}]"), "outside_mask")
  })
}

type Slope = level | rising | falling

// A mask from `start` to `end` nanoseconds whose limits, in femtoseconds, are fractions.
data Line { start: Int, end: Int, slope: Slope, gain: Int }

// The limit at `nanos / rate` nanoseconds, rounded down.
fn Line.limit(self, nanos: Int, rate: Rate = 1) -> Int {
  match @slope {
    :level => @gain
    :rising => @gain * nanos / rate
    :falling => Int(i128(@gain) * @start * @end * rate / nanos)
  }
}

fn Line.mask(self) -> Text {
  json.encode([@start, @end].map(nanos => Breakpoint {
    tau_s: Seconds.units(nanos),
    limit_ns: Nanoseconds.units(@limit(nanos)),
  }))
}

const second = 1_000_000_000

// The mask's ends are within a nanosecond or two of some windows' times. The clock steps once, by
// some window's limit or a femtosecond more, so that's its error at every length.
test "at any rate, each window is judged at its exact time" (rate: Rate, slope: Slope, gain: u16)
    with scenarios {
  with_server(() => {
    ann = sign_up("ann")
    for _ in 0..4 {
      first = Sim.below(3) + 1
      [start, end] = [first, first + Sim.below(3) + 1].map(
        n => n * second / rate + Sim.below(3) - 1
      ) else panic("it has two ends")
      line = Line { start, end, slope, gain: Int(gain) + 1 }
      (longest, error) =
        (Sim.below(7) + 1, line.limit((first + Sim.below(3)) * second, rate) + Sim.below(2))

      var csv: Text = "{curve_heading}\n", limits = List<Int>()
      for window in 1..=longest {
        csv.add("{window},{Seconds(window).div(rate, :half_even)},{Nanoseconds.units(error)},")
        if start * rate <= window * second <= end * rate {
          limit = line.limit(window * second, rate)
          limits.push(limit)
          csv.add("{Nanoseconds.units(limit)}")
        }

        csv.add("\n")
      }

      samples = "0\n" + "{Nanoseconds.units(error)}\n".repeat(longest)
      reply = upload(ann, samples, "rate_hz={rate} mask={line.mask()}")
      if limits.is_empty() {
        expect is_refused(reply, "outside_mask")
        continue
      }

      id = reply.text_at("id")
      shown = checked(ann, id)
      expect shown.text_at("status")
        == if limits.any(limit => error > limit) { "failed" } else { "passed" }
      expect shown.json_at("result.covers_mask")
        == "{second <= start * rate and end * rate <= longest * second}"
      expect ann.get("/captures/{id}/curve").body == csv
    }
  })
}

test "a bad interval is refused" with scenarios {
  with_server(() => {
    ann = sign_up("ann")
    for interval in ["0", "-1", "1e-10", "fast", "", "9e9"] {
      expect is_refused(upload(ann, "0\n1\n2\n", "interval_s={interval}"), "bad_interval")
    }
  })
}

test "a rate is a whole number from 1 to a million" with scenarios {
  with_server(() => {
    (ann, mask) = (sign_up("ann"), `[{"tau_s":0.000001,"limit_ns":10},{"tau_s":9e9,"limit_ns":10}]`)
    for rate in ["0", "-30", "29.97", "1000001", "fast", ""] {
      expect is_refused(upload(ann, "0\n1\n", "rate_hz={rate} mask={mask}"), "bad_interval")
    }

    for (rate, shown) in [("1", 1), ("1000000", 1_000_000), ("30.0", 30), ("1e3", 1_000)] {
      id = upload(ann, "0\n1\n", "rate_hz={rate} mask={mask}").text_at("id")
      expect checked(ann, id).int_at("rate_hz") == shown
    }
  })
}

test "an upload has an interval or a rate before its file, and never both" with scenarios {
  with_server(() => {
    ann = sign_up("ann")
    (interval, rate) =
      (multipart.Part.field("interval_s", "0.5"), multipart.Part.field("rate_hz", "2"))
    (mask, unit) = (multipart.Part.field("mask", usual_mask), multipart.Part.field("unit", "ns"))
    file = capture_file("0\n1\n2\n")
    for refused in [
      post_form(ann, [mask, unit, rate, interval, file]),
      post_form(ann, [mask, unit, rate, :field("interval_s", ""), file]),
      post_form(ann, [mask, unit, interval, file, rate]),
      post_form(ann, [mask, unit, rate, file, interval]),
      post_form(ann, [mask, unit, rate, rate, file]),
      post_form(ann, [mask, unit, file, rate]),
      post_form(ann, [mask, unit, file]),
    ] {
      expect is_refused(refused, "bad_interval")
    }

    expect ann.get("/captures").int_at("captures.size") == 0
    expect io.list_names(work_folder).is_empty()
  })
}
