// The reasons that a well-formed request is refused, each with a code for programs and a message
// that names what's in the way. The only other 409s of ours are for the limits in
// rules/quotas.stet.
import error { Error, Sentence }
import json { Json }
import server/http { Request, Response }
import ./days { Day }

// An error's own message is logged, so it can't hold what a caller wrote, such as a name or a
// title. Those travel beside the sentence as `values`, which aren't logged, and `respond` fills
// them in. It does so in order, so a title has to come last, or one such as "{back}" would be
// filled in too.
fn refusal(take code: Sentence, sentence: Literal, values: [(Text, Text)]) -> Error {
  error.with_sentence(error.conflict(code: code), sentence, values)
}

fn date(day: Day) -> Text { "{days.date(day)}" }

pub fn unknown_place(place: Str) -> Error {
  refusal("unknown_place", `The house has no {place}.`, [("place", place)])
}

pub fn place_in_use(place: Str, user: Str) -> Error {
  refusal("place_in_use", `The {place} is still used by {user}.`, [
    ("place", place),
    ("user", user),
  ])
}

pub fn unknown(kind: Str, name: Str) -> Error {
  refusal("unknown_name", `There is no {kind} called {name}.`, [("kind", kind), ("name", name)])
}

pub fn no_estimate(window: Str) -> Error {
  refusal("no_estimate", `{window} has no estimate.`, [("window", window)])
}

pub fn window_away(window: Str) -> Error {
  refusal("window_away", `{window} is away for repair.`, [("window", window)])
}

pub fn window_was_away(window: Str, back: Day) -> Error {
  refusal("window_away", `{window} was away until {back}.`, [
    ("window", window),
    ("back", date(back)),
  ])
}

pub fn not_away(window: Str) -> Error {
  refusal("not_away", `{window} isn't away.`, [("window", window)])
}

pub fn misfit(panel: Str, window: Str) -> Error {
  refusal("misfit", `The panel {panel} wouldn't fit {window}.`, [
    ("panel", panel),
    ("window", window),
  ])
}

pub fn panel_in_use(panel: Str, window: Str) -> Error {
  refusal("panel_in_use", `The panel {panel} is in {window}.`, [
    ("panel", panel),
    ("window", window),
  ])
}

pub fn panel_was_in_use(panel: Str, window: Str, freed: Day) -> Error {
  refusal("panel_in_use", `The panel {panel} was in {window} until {freed}.`, [
    ("panel", panel),
    ("window", window),
    ("freed", date(freed)),
  ])
}

pub fn not_dry(window: Str, ready: Day) -> Error {
  refusal("not_dry", `{window} isn't ready until {ready}.`, [
    ("window", window),
    ("ready", date(ready)),
  ])
}

pub fn drying_shortened(sash: Str, drying_days: Int) -> Error {
  refusal("drying_shortened", `The {sash} sash needs at least {days} days to dry.`, [
    ("sash", sash),
    ("days", "{drying_days}"),
  ])
}

pub fn drying_needed(sash: Str) -> Error {
  refusal(
    "drying_needed",
    `The {sash} sash has no drying time, so give its drying_days too, or 0 if it needs none.`,
    [("sash", sash)],
  )
}

pub fn already_dry(sash: Str) -> Error {
  refusal(
    "already_dry",
    `The {sash} sash would already be dry. A new coat needs "work_days_left": 0 too.`,
    [("sash", sash)],
  )
}

pub fn workshop_full() -> Error {
  error.conflict("The workshop is full.", code: "workshop_full")
}

pub fn needed_for_event(window: Str, title: Str, back: Day) -> Error {
  refusal(
    "needed_for_event",
    `{window} wouldn't be back until {back}, and is needed for {title}.`,
    [("window", window), ("back", date(back)), ("title", title)],
  )
}

pub fn event_over() -> Error {
  error.conflict("The event is already over.", code: "event_over")
}

pub fn in_the_past(day: Day) -> Error {
  refusal("in_the_past", `{date} is in the past.`, [("date", date(day))])
}

pub fn in_the_future(day: Day) -> Error {
  refusal("in_the_future", `{date} is in the future.`, [("date", date(day))])
}

pub fn too_long_ago(earliest: Day) -> Error {
  refusal("too_long_ago", `A visit can't be dated before {date}.`, [("date", date(earliest))])
}

pub fn closed(day: Day) -> Error {
  refusal("closed", `A closure covers {date}.`, [("date", date(day))])
}

data ErrorReply is Json { error: Text, message: Text }

// Makes the response for every failure, in the form that the library uses for its own.
pub fn respond(request: Request, failure: Error) -> Response {
  (sentence, values) = failure.sentence() else return http.coded_errors(request, failure)
  var message = sentence
  for (name, value) in values { message = message.replace("\{{name}}", value) }
  http.json(failure.status, json.encode(ErrorReply { error: failure.client_code(), message }))
}
