// How a capture is to be read and judged, as an upload's form or a recheck's JSON gives that.
import decimal { Unbounded }
import error
import json
import multipart
import ./mask { Breakpoint, Mask, Refusal }
import ./span { End, Places, Span, Time }
import ./state { Capture }
import ./units { Interval, Rate, Sampling, Seconds, Unit }

// Each setting, as a request spells it.
pub type Name = unit | interval_s | rate_hz | mask | from_s | to_s | remove_offset

pub data Settings { sampling: Sampling, mask: Mask, unit: Unit, options: Options }

// The settings that an upload may leave out.
pub data Options { span: Span = Span {}, removes_offset: Bool = false }

// Enough of the settings to read the file by. A bad option is reported after any fault in the file,
// so a draft doesn't give its Settings, or that refusal, until it's asked.
pub type Draft { sampling: Sampling, mask: Mask, pub readonly unit: Unit, options: ReadOptions }
type ReadOptions = good(Options) | bad(error.Error)

// Fails if an option is bad.
pub fn Draft.settings(self) -> Settings {
  match @options {
    :good(options) => Settings { sampling: @sampling, mask: @mask, unit: @unit, options }
    :bad(refusal) => fail refusal
  }
}

const no_places = Places { first: 1, last: 0 }

// Which of the file's samples are to be judged.
pub fn Draft.places(self) -> Places {
  if @options is :good(options) { options.span.places(@sampling) } else { no_places }
}

// Whether each sample in a file of this many would have a time.
pub fn Draft.can_time(self, samples: Size) -> Bool { units.has_tau(samples - 1, @sampling) }

// Reads the fields that have come before the file.
pub fn from_form(edit form: multipart.Reader) -> Draft {
  read(:form, none, name => field_of(edit form, name))
}

// Whatever `changes` leaves out stays as the original has it. Each value is read from its JSON
// text, so a number in quotes is as bad as it would be in a form.
pub fn for_recheck(original: Capture, changes: json.Node) -> Draft {
  if changes.as_object() is none { fail error.bad_request("The body must be a JSON object.") }
  kept = Settings {
    sampling: original.sampling,
    mask: original.mask,
    unit: original.unit,
    options: Options { span: original.span, removes_offset: original.removes_offset },
  }

  read(:json, kept, name => {
    value = try changes.get(name.name)
    if name is :unit and value.as_text() is some(word) { word } else { value.json() }
  })
}

// Only JSON has a null, and each kind of body has its own words for some refusals.
type Body = form | json

// `given` returns a setting's text, or none if it's left out, and then it's taken from `kept`. The
// settings are read in the order that their faults are reported.
fn read(body: Body, kept: Settings?, given: fn(Name) -> Text? fails error.Error) -> Draft {
  sampling: Sampling = match (given(:rate_hz), given(:interval_s)) {
    (some(rate), none) => :rate(read_rate(rate))
    (none, some(interval)) => :interval(read_interval(interval))
    (none, none) => kept?.sampling else fail not_one_sampling(body)
    (some(_), some(_)) => fail not_one_sampling(body)
  }

  mask = if given(:mask) is some(text) {
    read_mask(text)
  } else {
    kept?.mask else fail bad_mask("The form needs the field mask, before its file.")
  }

  // A file can't say what its unit is, so there's no default.
  named = if given(:unit) is some(word) { Unit.from_name(word) } else { kept?.unit }
  unit = named else fail bad_unit(body)
  options = ReadOptions.good(
    read_options(body, kept?.options else Options {}, given)
  ) catch refusal {
    ReadOptions.bad(refusal)
  }

  Draft { sampling, mask, unit, options }
}

fn read_options(body: Body, kept: Options, given: fn(Name) -> Text? fails error.Error) -> Options {
  var options = kept
  if given(:from_s) is some(text) {
    options.span.from = if body.is_null(text) { none } else { read_time(text) }
  }

  if given(:to_s) is some(text) {
    options.span.to = if body.is_null(text) { none } else { read_end(text) }
  }

  if given(:remove_offset) is some(text) { options.removes_offset = read_switch(text) }
  options
}

fn Body.is_null(self, text: Str) -> Bool { self is :json and text == "null" }

// Fails if the field is repeated, or isn't UTF-8.
fn field_of(edit form: multipart.Reader, name: Name) -> Text? {
  match name {
    :interval_s | :mask => form.field_so_far(name.name)
    :rate_hz => form.field_so_far(name.name) catch _ { fail bad_rate() }
    :unit => form.field_so_far(name.name) catch _ { fail bad_unit(:form) }
    :from_s | :to_s => peek(form, name) catch _ { fail bad_time() }
    :remove_offset => peek(form, name) catch _ { fail bad_switch() }
  }
}

// This asks a copy of the form, which would otherwise refuse the same field after the file itself,
// and not as `bad_field`.
fn peek(form: multipart.Reader, name: Name) -> Text? {
  var reader = copy form
  reader.field_so_far(name.name)
}

// A form mustn't have both an interval and a rate, even if one follows its file. Call this at the
// form's end.
pub fn require_one_sampling(edit form: multipart.Reader) {
  if field_of(edit form, :rate_hz) is not none and field_of(edit form, :interval_s) is not none {
    fail not_one_sampling(:form)
  }
}

fn read_rate(text: Str) -> Rate {
  Rate.of(decimal.read(text.trim(), 0) else fail bad_rate()) else fail bad_rate()
}

fn read_interval(text: Str) -> Interval {
  if Seconds.read(text.trim()) is some(seconds) and seconds > 0 { return seconds }
  fail bad_interval("interval_s must be a positive number with at most 9 decimal places.")
}

fn read_mask(text: Str) -> Mask {
  breakpoints = json.decode_strict<List<Breakpoint>>(text) catch _ {
    fail bad_mask(
      "mask must be a JSON list of breakpoints, each with the numbers tau_s (up to 9 decimal places) and limit_ns (up to 6)."
    )
  }

  Mask(breakpoints) catch refusal { fail bad_mask(explain(refusal)) }
}

fn explain(refusal: Refusal) -> error.Sentence {
  match refusal {
    :empty => "The mask has no breakpoints."
    :tau_not_positive => "Each tau_s must be positive."
    :tau_not_increasing => "Each tau_s must be greater than the one before it."
    :limit_not_positive => "Each limit_ns must be positive."
  }
}

fn read_time(text: Str) -> Time {
  Time.of(Seconds.read(text.trim()) else fail bad_time()) else fail bad_time()
}

fn read_end(text: Str) -> End {
  number = Unbounded.read(text.trim()) else fail bad_time()
  (_, places) = number.size()
  if number.is_negative or places > 9 { fail bad_time() }
  if number.to<Seconds>() is some(time) { :at(time) } else { :far("{number}") }
}

fn read_switch(text: Str) -> Bool {
  match text {
    "true" => true
    "false" => false
    else => fail bad_switch()
  }
}

pub fn bad_interval(take reason: error.Sentence) -> error.Error {
  error.bad_request(reason, code: "bad_interval")
}

fn not_one_sampling(body: Body) -> error.Error {
  bad_interval(match body {
    :form => "The form needs either interval_s or rate_hz, before its file, and not both."
    :json => "A recheck may have interval_s or rate_hz, but not both."
  })
}

fn bad_rate() -> error.Error {
  bad_interval("rate_hz must be one whole number from 1 to 1000000.")
}

fn bad_mask(take reason: error.Sentence) -> error.Error {
  error.bad_request(reason, code: "bad_mask")
}

fn bad_unit(body: Body) -> error.Error {
  reason: error.Sentence = match body {
    :form => "The form needs one field unit, before its file: s, ms, us, ns or ps."
    :json => "unit must be s, ms, us, ns or ps."
  }

  error.bad_request(reason, code: "bad_unit")
}

pub fn bad_span(take reason: error.Sentence) -> error.Error {
  error.bad_request(reason, code: "bad_span")
}

fn bad_time() -> error.Error {
  bad_span("from_s and to_s must each be one number from 0 up, with at most 9 decimal places.")
}

pub fn bad_offset(take reason: error.Sentence) -> error.Error {
  error.bad_request(reason, code: "bad_offset")
}

fn bad_switch() -> error.Error {
  bad_offset("remove_offset must be just one of true and false.")
}
