// The routes for the joiner's estimates, and for revising them or changing a window's panel once
// the sashes are on the bench.
import error
import format
import json { Json }
import time
import server/http { Request, Response, SignedIn }
import server/verbs { Verbs }
import ./access { Joiner }
import ./closures { Closures }
import ./days { Day }
import ./house { Name, Title }
import ./refusals
import ./repair { Absence, Estimate, PanelChange, Progress, Revision, SashEstimate, Waiting }
import ./state { database, State }
import ./threats { Threat }

pub fn add_routes(edit router: http.Router<Text>) {
  router.read("GET /repairs", list)

  // allow(mass-assignment): the joiner sets every field of an estimate
  router.write("PUT /repairs/:window", enter)
  router.write("DELETE /repairs/:window", withdraw)
  router.write("POST /repairs/:window/revisions", revise)
  router.write("PUT /repairs/:window/panel", change_panel)
}

data WaitingReply is Json {
  window: Text,
  upper: SashEstimate,
  lower: SashEstimate,
  days_needed: Int,
}

data SashReply { work_ends: time.Date, drying_days: Int, dry_on: time.Date }

data AwayReply is Json {
  window: Text,
  panel: Name,
  left_on: time.Date,
  ready_on: time.Date,
  upper: SashReply,
  lower: SashReply,
  reason: Title?,
}

data RepairList is Json { away: List<AwayReply>, waiting: List<WaitingReply> }

fn describe_waiting(window: Str, estimate: Estimate) -> WaitingReply {
  WaitingReply {
    window,
    upper: estimate.upper,
    lower: estimate.lower,
    days_needed: estimate.days_needed(),
  }
}

fn describe_sash(sash: Progress) -> SashReply {
  SashReply {
    work_ends: days.date(sash.work_ends),
    drying_days: sash.drying_days,
    dry_on: days.date(sash.dry_on()),
  }
}

fn describe_away(window: Str, absence: Absence) -> AwayReply {
  AwayReply {
    window,
    panel: absence.panel,
    left_on: days.date(absence.left),
    ready_on: days.date(absence.ready()),
    upper: describe_sash(absence.upper),
    lower: describe_sash(absence.lower),
    reason: absence.reason,
  }
}

fn list(_: SignedIn<Text>, request: Request) -> RepairList {
  database.read(request, state => {
    RepairList {
      away: state.away.all().to_list().map(((window, absence)) => describe_away(window, absence)),
      waiting: state.queue().map(((window, waiting)) => describe_waiting(window, waiting.estimate)),
    }
  })
}

fn enter(joiner: Joiner, request: Request, window: Name, estimate: Estimate) -> Response {
  database.write(request, joiner.caller, (state, tx) => {
    if not state.windows.has(window) { fail error.not_found() }
    if state.away.has(window) { fail refusals.window_away(window) }

    // A corrected estimate keeps its place in the queue.
    ticket = state.waiting.get(window)?.ticket else tx.new_id()
    state.waiting.put(window, Waiting { ticket, estimate })
    http.json_of(200, describe_waiting(window, estimate))
  })
}

fn withdraw(joiner: Joiner, request: Request, window: Name) -> Response {
  database.write(request, joiner.caller, (state, _) => {
    if state.away.has(window) { fail refusals.window_away(window) }
    if not state.waiting.has(window) { fail error.not_found() }
    state.waiting.remove(window)
    http.empty(204)
  })
}

data SentRevision is Json {
  upper: Revision = Revision {},
  lower: Revision = Revision {},
  reason: Title,
}

data Revised is Json { repair: format.Flat<AwayReply>, threats: List<Threat> }

fn revise_sash(
  name: Str,
  was: Progress,
  revision: Revision,
  closed: Closures,
  today: Day,
) -> Progress {
  was.revised(revision, closed, today) catch e {
    match e {
      :shortened => fail refusals.drying_shortened(name, was.drying_days)
      :needed => fail refusals.drying_needed(name)
      :already_dry => fail refusals.already_dry(name)
    }
  }
}

// A sash has taken up its revision, and what that leaves out is as it was.
spec fn is_revised(
  was: Progress,
  now: Progress,
  revision: Revision,
  closed: Closures,
  today: Day,
) -> Bool {
  now.drying_days == (revision.drying_days else was.drying_days) and match revision.work_days_left {
    some(left) => closed.ends_work(today, left, now.work_ends)
    none => now.work_ends == was.work_ends
  }
}

// A sash has been given work to come, and can go back as soon as that ends.
spec fn has_new_work_and_no_drying(was: Progress, now: Progress, today: Day) -> Bool {
  now.work_ends != was.work_ends and now.work_ends > today and now.drying_days == 0
}

fn save_revision(edit state: State, window: Name, sent: SentRevision, today: Day) -> Revised {
  claim if succeeds {
    (old state).away.row(window) is some(was)
      and state.away.row(window) is some(now)
      and is_revised(was.upper, now.upper, sent.upper, state.calendar.workshop_closures, today)
      and is_revised(was.lower, now.lower, sent.lower, state.calendar.workshop_closures, today)
  }

  // A sash only gets more work and no drying if the joiner says that it needs none.
  claim if succeeds
      and (old state).away.row(window) is some(was)
      and state.away.row(window) is some(now) {
    (sent.upper.drying_days == 0 or not has_new_work_and_no_drying(was.upper, now.upper, today))
      and (sent.lower.drying_days == 0
        or not has_new_work_and_no_drying(was.lower, now.lower, today))
  }

  // The threats are those that there are after the delay.
  claim if succeeds { threats.names_threats(result.threats, state, today) }

  if not state.windows.has(window) { fail error.not_found() }
  was = state.away.get(window) else fail refusals.not_away(window)
  upper = revise_sash("upper", was.upper, sent.upper, state.calendar.workshop_closures, today)
  lower = revise_sash("lower", was.lower, sent.lower, state.calendar.workshop_closures, today)
  absence = Absence { ..was, upper, lower, reason: sent.reason }
  state.away.put(window, absence)
  Revised {
    repair: format.Flat(describe_away(window, absence)),
    threats: threats.all(state, today),
  }
}

fn revise(joiner: Joiner, request: Request, window: Name, sent: SentRevision) -> Response {
  error.check(
    sent.upper != Revision {} or sent.lower != Revision {},
    "a revision has to give work_days_left or drying_days for a sash",
  )
  database.write(request, joiner.caller, (state, tx) => {
    http.json_of(200, save_revision(edit state, window, sent, days.of(tx.now)))
  })
}

// The window is away, and the panel fits it and is in no other window.
spec fn can_have_panel(state: State, id: Name, panel_id: Name) -> Bool {
  state.away.row(id) is not none
    and state.windows.row(id) is some(window)
    and state.panels.row(panel_id) is some(panel)
    and panel.fits(window)
    and every other: Name { other == id or state.away.row(other)?.panel != panel_id }
}

fn set_panel(
  edit state: State,
  change_id: Text,
  id: Name,
  panel_id: Name,
  today: Day,
) -> AwayReply {
  claim if (old state).is_weathertight() { succeeds == can_have_panel(old state, id, panel_id) }

  // The window gets that panel and keeps its dates, and no other window is touched.
  claim if succeeds {
    (old state).away.row(id) is some(was)
      and state.away.row(id) == some(Absence { ..was, panel: panel_id })
      and state.away.differs_only_at((old state).away, id)
  }

  window = error.found(state.windows.get(id))
  was = state.away.get(id) else fail refusals.not_away(id)
  panel = state.panels.get(panel_id) else fail refusals.unknown("panel", panel_id)
  if not panel.fits(window) { fail refusals.misfit(panel_id, id) }
  if was.panel == panel_id { return describe_away(id, was) }
  if state.window_holding(panel_id) is some(holder) { fail refusals.panel_in_use(panel_id, holder) }

  change = PanelChange { day: today, taken_out: was.panel, put_in: panel_id }
  state.panel_changes.insert((id, was.left, change_id), change)
  absence = Absence { ..was, panel: panel_id }
  state.away.put(id, absence)
  describe_away(id, absence)
}

data SentPanel is Json { panel: Name }

fn change_panel(joiner: Joiner, request: Request, window: Name, sent: SentPanel) -> Response {
  database.write(request, joiner.caller, (state, tx) => {
    http.json_of(200, set_panel(edit state, tx.new_id(), window, sent.panel, days.of(tx.now)))
  })
}
