// How a capture is to be read and judged, as its upload's form gives that.
import decimal
import error
import json
import multipart
import ./mask { Breakpoint, Mask, Refusal }
import ./units { Interval, Rate, Sampling, Seconds, Unit }

pub data Settings { sampling: Sampling, mask: Mask, unit: Unit }

// Reads the fields that have come before the file.
pub fn from_form(edit form: multipart.Reader) -> Settings {
  sampling = read_sampling(edit form)
  mask = read_mask(form.field_so_far("mask"))
  unit = read_unit(edit form)
  Settings { sampling, mask, unit }
}

// `field_so_far` fails if a field is repeated, or isn't UTF-8.
pub fn read_sampling(edit form: multipart.Reader) -> Sampling {
  rate_field = form.field_so_far("rate_hz") catch _ { fail bad_rate() }
  match (form.field_so_far("interval_s"), rate_field) {
    (some(interval), none) => :interval(read_interval(interval))
    (none, some(rate)) => :rate(read_rate(rate))
    else => fail bad_interval(
      "The form needs either interval_s or rate_hz, before its file, and not both."
    )
  }
}

fn read_rate(text: Str) -> Rate {
  Rate.of(decimal.read(text.trim(), 0) else fail bad_rate()) else fail bad_rate()
}

fn read_interval(text: Str) -> Interval {
  if Seconds.read(text.trim()) is some(seconds) and seconds > 0 { return seconds }
  fail bad_interval("interval_s must be a positive number with at most 9 decimal places.")
}

fn read_mask(field: Str?) -> Mask {
  text = field else fail bad_mask("The form needs the field mask, before its file.")
  breakpoints = json.decode_strict<List<Breakpoint>>(text) catch _ {
    fail bad_mask(
      "mask must be a JSON list of breakpoints, each with the numbers tau_s (up to 9 decimal places) and limit_ns (up to 6)."
    )
  }

  Mask(breakpoints) catch refusal { fail bad_mask(explain(refusal)) }
}

fn explain(refusal: Refusal) -> error.Sentence {
  match refusal {
    :empty => "The mask has no breakpoints."
    :tau_not_positive => "Each tau_s must be positive."
    :tau_not_increasing => "Each tau_s must be greater than the one before it."
    :limit_not_positive => "Each limit_ns must be positive."
  }
}

// A file can't say what its unit is, so there's no default.
fn read_unit(edit form: multipart.Reader) -> Unit {
  field = form.field_so_far("unit") catch _ { fail bad_unit() }  // It's repeated, or isn't UTF-8.
  Unit.from_name(field else fail bad_unit()) else fail bad_unit()
}

pub fn bad_interval(take reason: error.Sentence) -> error.Error {
  error.bad_request(reason, code: "bad_interval")
}

fn bad_rate() -> error.Error {
  bad_interval("rate_hz must be one whole number from 1 to 1000000.")
}

fn bad_mask(take reason: error.Sentence) -> error.Error {
  error.bad_request(reason, code: "bad_mask")
}

fn bad_unit() -> error.Error {
  error.bad_request(
    "The form needs one field unit, before its file: s, ms, us, ns or ps.",
    code: "bad_unit",
  )
}
