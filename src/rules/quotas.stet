// How much can be stored. An honest request can go over one of these, so each has a message, which
// the caller gets in a 409.
import server/saved_state { Tx }
import /src/days { Day }
import /src/state { State }

const max_panels = 50
const max_windows = 1_000
const max_coming_events = 1_000
const max_coming_closures = 200
const max_coming_extra_visits = 200

pub fn limit_panels(after: State, edit tx: Tx) {
  holds = after.panels.size() <= max_panels
  tx.guard_rule("panel quota", holds, message: "There are too many panels.")
}

pub fn limit_windows(after: State, edit tx: Tx) {
  holds = after.windows.size() <= max_windows
  tx.guard_rule("window quota", holds, message: "There are too many windows.")
}

pub fn limit_events(before: State, after: State, today: Day, edit tx: Tx) {
  holds = after.events.all_changes(before.events, (_, _, saved) => saved is none)
    or after.events.all_by(it => it.last_day).from(today).count() <= max_coming_events
  tx.guard_rule("event quota", holds, message: "There are too many coming events.")
}

pub fn limit_closures(before: State, after: State, today: Day, edit tx: Tx) {
  holds = after.calendar.count_coming_closures(today)
    <= max(max_coming_closures, before.calendar.count_coming_closures(today))
  tx.guard_rule("closure quota", holds, message: "There are too many coming closures.")
}

pub fn limit_extra_visits(after: State, today: Day, edit tx: Tx) {
  holds = after.calendar.extra_visits.count(day => day >= today) <= max_coming_extra_visits
  tx.guard_rule("extra visit quota", holds, message: "There are too many coming extra visits.")
}
