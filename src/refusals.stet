// The reasons that a well-formed request is refused, each with a code for programs and a message
// that names what's in the way.
import error { Error }
import json { Json }
import server/http { Request, Response }

pub fn unknown_place(place: Str) -> Error {
  error.with_sentence(
    error.conflict(code: "unknown_place"),
    `The house has no room or view called {place}.`,
    [("place", place)],
  )
}

pub fn place_in_use(place: Str, user: Str) -> Error {
  error.with_sentence(error.conflict(code: "place_in_use"), `{place} is still used by {user}.`, [
    ("place", place),
    ("user", user),
  ])
}

data ErrorReply is Json { error: Text, message: Text }

// Makes the response for every failure, in the form that the library uses for its own.
pub fn respond(request: Request, failure: Error) -> Response {
  (sentence, values) = failure.sentence() else return http.coded_errors(request, failure)
  var message = sentence
  for (name, value) in values { message = message.replace("\{{name}}", value) }
  http.json(failure.status, json.encode(ErrorReply { error: failure.client_code(), message }))
}
