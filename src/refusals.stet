// The reasons that a well-formed request is refused, each with a code for programs and a message
// that names what's in the way.
import error { Error }
import json { Json }
import server/http { Request, Response }
import ./days { Day }

pub fn unknown_place(place: Str) -> Error {
  error.with_sentence(error.conflict(code: "unknown_place"), `The house has no {place}.`, [
    ("place", place),
  ])
}

pub fn place_in_use(place: Str, user: Str) -> Error {
  error.with_sentence(
    error.conflict(code: "place_in_use"),
    `The {place} is still used by {user}.`,
    [("place", place), ("user", user)],
  )
}

pub fn unknown(kind: Str, name: Str) -> Error {
  error.with_sentence(error.conflict(code: "unknown_name"), `There is no {kind} called {name}.`, [
    ("kind", kind),
    ("name", name),
  ])
}

pub fn no_estimate(window: Str) -> Error {
  error.with_sentence(error.conflict(code: "no_estimate"), `{window} has no estimate.`, [
    ("window", window),
  ])
}

pub fn window_away(window: Str) -> Error {
  error.with_sentence(error.conflict(code: "window_away"), `{window} is away for repair.`, [
    ("window", window),
  ])
}

pub fn window_was_away(window: Str, back: Day) -> Error {
  error.with_sentence(error.conflict(code: "window_away"), `{window} was away until {back}.`, [
    ("window", window),
    ("back", "{days.date(back)}"),
  ])
}

pub fn not_away(window: Str) -> Error {
  error.with_sentence(error.conflict(code: "not_away"), `{window} isn't away.`, [
    ("window", window),
  ])
}

pub fn misfit(panel: Str, window: Str) -> Error {
  error.with_sentence(error.conflict(code: "misfit"), `The panel {panel} wouldn't fit {window}.`, [
    ("panel", panel),
    ("window", window),
  ])
}

pub fn panel_in_use(panel: Str, window: Str) -> Error {
  error.with_sentence(error.conflict(code: "panel_in_use"), `The panel {panel} is in {window}.`, [
    ("panel", panel),
    ("window", window),
  ])
}

pub fn panel_was_in_use(panel: Str, window: Str, freed: Day) -> Error {
  error.with_sentence(
    error.conflict(code: "panel_in_use"),
    `The panel {panel} was in {window} until {freed}.`,
    [("panel", panel), ("window", window), ("freed", "{days.date(freed)}")],
  )
}

pub fn not_dry(window: Str, ready: Day) -> Error {
  error.with_sentence(error.conflict(code: "not_dry"), `{window} isn't ready until {ready}.`, [
    ("window", window),
    ("ready", "{days.date(ready)}"),
  ])
}

pub fn drying_shortened(sash: Str, drying_days: Int) -> Error {
  error.with_sentence(
    error.conflict(code: "drying_shortened"),
    `The {sash} sash needs at least {days} days to dry.`,
    [("sash", sash), ("days", "{drying_days}")],
  )
}

pub fn drying_needed(sash: Str) -> Error {
  error.with_sentence(
    error.conflict(code: "drying_needed"),
    `The {sash} sash has no drying time, so give its drying_days too, or 0 if it needs none.`,
    [("sash", sash)],
  )
}

pub fn already_dry(sash: Str) -> Error {
  error.with_sentence(
    error.conflict(code: "already_dry"),
    `The {sash} sash would already be dry. A new coat needs "work_days_left": 0 too.`,
    [("sash", sash)],
  )
}

pub fn needed_for_event(window: Str, title: Str, back: Day) -> Error {
  error.with_sentence(
    error.conflict(code: "needed_for_event"),
    `{window} wouldn't be back until {back}, and is needed for {title}.`,
    [("window", window), ("back", "{days.date(back)}"), ("title", title)],
  )
}

pub fn in_the_past(day: Day) -> Error {
  error.with_sentence(error.conflict(code: "in_the_past"), `{date} is in the past.`, [
    ("date", "{days.date(day)}"),
  ])
}

pub fn in_the_future(day: Day) -> Error {
  error.with_sentence(error.conflict(code: "in_the_future"), `{date} is in the future.`, [
    ("date", "{days.date(day)}"),
  ])
}

pub fn too_long_ago(earliest: Day) -> Error {
  error.with_sentence(
    error.conflict(code: "too_long_ago"),
    `A visit can't be dated before {date}.`,
    [("date", "{days.date(earliest)}")],
  )
}

pub fn closed(day: Day) -> Error {
  error.with_sentence(error.conflict(code: "closed"), `A closure covers {date}.`, [
    ("date", "{days.date(day)}"),
  ])
}

data ErrorReply is Json { error: Text, message: Text }

// Makes the response for every failure, in the form that the library uses for its own.
pub fn respond(request: Request, failure: Error) -> Response {
  (sentence, values) = failure.sentence() else return http.coded_errors(request, failure)
  var message = sentence
  for (name, value) in values { message = message.replace("\{{name}}", value) }
  http.json(failure.status, json.encode(ErrorReply { error: failure.client_code(), message }))
}
