// How a capture is to be read and judged, as an upload's form or a recheck's JSON gives that.
import decimal { Unbounded }
import error
import json
import multipart
import url
import server/http { Request }
import ./mask { Breakpoint, Mask, Refusal }
import ./span { End, Span, Time }
import ./state { Capture }
import ./units { Interval, Rate, Sampling, Seconds, Unit }

pub data Settings {
  sampling: Sampling,
  mask: Mask,
  unit: Unit,
  span: Span = Span {},
  removes_offset: Bool = false,
  recheck_of: Text? = none,

  // Some faults in an interval only show once the whole file has been read, and they're reported
  // before a bad time or `remove_offset`. So that refusal waits here until then.
  refusal: error.Error? = none,
}

// Reads the fields that have come before the file.
pub fn from_form(edit form: multipart.Reader) -> Settings {
  sampling = read_sampling(edit form)
  mask = read_mask(form.field_so_far("mask"))
  unit = read_unit(edit form)
  var settings = Settings { sampling, mask, unit }
  settings.read_optional(form) catch e { settings.refusal = e }
  settings
}

fn Settings.read_optional(edit self, form: multipart.Reader) {
  if peek(form, "from_s", bad_time()) is some(text) { @span.from = read_time(text) }
  if peek(form, "to_s", bad_time()) is some(text) { @span.to = read_end(text) }
  if peek(form, "remove_offset", bad_switch()) is some(text) { @removes_offset = read_switch(text) }
}

// Fails with `refusal` if the field is repeated, or isn't UTF-8. It asks a copy of the form, which
// would otherwise refuse the same field after the file itself, and not as `bad_field`.
fn peek(form: multipart.Reader, name: Str, refusal: error.Error) -> Text? {
  var reader = copy form
  reader.field_so_far(name) catch _ { fail refusal }
}

// Whatever `changes` leaves out stays as the original has it. Each value is read from its JSON
// text, so a null, or a number in quotes, is as bad as it would be in a form.
pub fn for_recheck(id: Str, original: Capture, changes: json.Node) -> Settings {
  if changes.as_object() is none { fail error.bad_request("The body must be a JSON object.") }
  sampling: Sampling = match (changes.get("interval_s"), changes.get("rate_hz")) {
    (none, none) => original.sampling
    (some(interval), none) => :interval(read_interval(interval.json()))
    (none, some(rate)) => :rate(read_rate(rate.json()))
    else => fail bad_interval("A recheck may have interval_s or rate_hz, but not both.")
  }

  mask = if changes.get("mask") is some(value) { read_mask(value.json()) } else { original.mask }
  unit = if changes.get("unit") is some(value) { unit_in(value) } else { original.unit }
  var settings = Settings {
    sampling,
    mask,
    unit,
    span: original.span,
    removes_offset: original.removes_offset,
    recheck_of: id,
  }

  settings.change_optional(changes) catch e { settings.refusal = e }
  settings
}

fn Settings.change_optional(edit self, changes: json.Node) {
  if changes.get("from_s") is some(value) {
    @span.from = if value.has_value() { read_time(value.json()) } else { none }
  }

  if changes.get("to_s") is some(value) {
    @span.to = if value.has_value() { read_end(value.json()) } else { none }
  }

  if changes.get("remove_offset") is some(value) { @removes_offset = read_switch(value.json()) }
}

fn unit_in(value: json.Node) -> Unit {
  if value.as_text() is some(name) and Unit.from_name(name) is some(unit) { return unit }
  fail error.bad_request("unit must be s, ms, us, ns or ps.", code: "bad_unit")
}

const names: List<Text> = [
  "unit", "interval_s", "rate_hz", "mask", "from_s", "to_s", "remove_offset",
]

// Call this at the form's end. `early` is how many fields came before its file.
pub fn require_none_unread(form: multipart.Reader, early: Int) {
  for at, (name, _) in (copy form).finish_as_bytes() {
    require_known(name)
    if at >= early {
      fail bad_field(name, "This field has to come before the file.")
    }
  }
}

pub fn require_all_known(changes: json.Node) {
  for member in changes.as_object() else panic("`for_recheck` has read it") {
    require_known(member.name)
  }
}

// No setting is read from a URL, so one that's put there mustn't pass unseen.
pub fn require_no_query(request: Request) {
  (_, query) = request.target().cut('?')
  if url.parse_query(query else return).first() is some(param) {
    fail bad_field(param.name, "A setting goes in the request's body, and not in its URL.")
  }
}

fn require_known(name: Str) {
  if not names.has(name) { fail bad_field(name, "There's no such setting.") }
}

// `field_so_far` fails if a field is repeated, or isn't UTF-8.
pub fn read_sampling(edit form: multipart.Reader) -> Sampling {
  rate_field = form.field_so_far("rate_hz") catch _ { fail bad_rate() }
  match (form.field_so_far("interval_s"), rate_field) {
    (some(interval), none) => :interval(read_interval(interval))
    (none, some(rate)) => :rate(read_rate(rate))
    else => fail bad_interval(
      "The form needs either interval_s or rate_hz, before its file, and not both."
    )
  }
}

fn read_rate(text: Str) -> Rate {
  Rate.of(decimal.read(text.trim(), 0) else fail bad_rate()) else fail bad_rate()
}

fn read_interval(text: Str) -> Interval {
  if Seconds.read(text.trim()) is some(seconds) and seconds > 0 { return seconds }
  fail bad_interval("interval_s must be a positive number with at most 9 decimal places.")
}

fn read_mask(field: Str?) -> Mask {
  text = field else fail bad_mask("The form needs the field mask, before its file.")
  breakpoints = json.decode_strict<List<Breakpoint>>(text) catch _ {
    fail bad_mask(
      "mask must be a JSON list of breakpoints, each with the numbers tau_s (up to 9 decimal places) and limit_ns (up to 6)."
    )
  }

  Mask(breakpoints) catch refusal { fail bad_mask(explain(refusal)) }
}

fn explain(refusal: Refusal) -> error.Sentence {
  match refusal {
    :empty => "The mask has no breakpoints."
    :tau_not_positive => "Each tau_s must be positive."
    :tau_not_increasing => "Each tau_s must be greater than the one before it."
    :limit_not_positive => "Each limit_ns must be positive."
  }
}

// A file can't say what its unit is, so there's no default.
fn read_unit(edit form: multipart.Reader) -> Unit {
  field = form.field_so_far("unit") catch _ { fail bad_unit() }  // It's repeated, or isn't UTF-8.
  Unit.from_name(field else fail bad_unit()) else fail bad_unit()
}

fn read_time(text: Str) -> Time {
  Time.of(Seconds.read(text.trim()) else fail bad_time()) else fail bad_time()
}

fn read_end(text: Str) -> End {
  number = Unbounded.read(text.trim()) else fail bad_time()
  (_, places) = number.size()
  if number.is_negative or places > 9 { fail bad_time() }
  if number.to<Seconds>() is some(time) { :at(time) } else { :far("{number}") }
}

fn read_switch(text: Str) -> Bool {
  match text {
    "true" => true
    "false" => false
    else => fail bad_switch()
  }
}

pub fn bad_interval(take reason: error.Sentence) -> error.Error {
  error.bad_request(reason, code: "bad_interval")
}

fn bad_rate() -> error.Error {
  bad_interval("rate_hz must be one whole number from 1 to 1000000.")
}

fn bad_mask(take reason: error.Sentence) -> error.Error {
  error.bad_request(reason, code: "bad_mask")
}

fn bad_unit() -> error.Error {
  error.bad_request(
    "The form needs one field unit, before its file: s, ms, us, ns or ps.",
    code: "bad_unit",
  )
}

pub fn bad_span(take reason: error.Sentence) -> error.Error {
  error.bad_request(reason, code: "bad_span")
}

fn bad_time() -> error.Error {
  bad_span("from_s and to_s must each be one number from 0 up, with at most 9 decimal places.")
}

pub fn bad_offset(take reason: error.Sentence) -> error.Error {
  error.bad_request(reason, code: "bad_offset")
}

fn bad_switch() -> error.Error {
  bad_offset("remove_offset must be just one of true and false.")
}

fn bad_field(name: Str, take reason: error.Sentence) -> error.Error {
  error.with_field(error.bad_request(reason, code: "bad_field"), name)
}
