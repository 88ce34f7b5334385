// Lives through a season of repairs on a drawn house. The joiner follows the served plan while rot,
// events, closures, broken panels and missed visits turn up, and each reply is checked against the
// model.
import json { Json }
import time
import server/scenarios { Reply, day, kill, start, wait }
import ./model {
  Closure, Days, Estimate, Event, LateWindow, Model, Opening, Return, Room, Sash, SashEstimate,
  Visit, Width,
}
import ./scenes {
  change_panel, close_house, close_workshop, collect_on, put_back_on, offer_visit, refusal,
  withdraw_visit, event, joiner, manager, send_revision, with_server,
}
import ./workshop { Weekday }

with scenarios

type Few = Int where 1 <= it <= 4
type Weeks = Int where 0 <= it <= 35
type Which = Int where 0 <= it <= 5

data Workshop is Json { capacity: Few, visit_days: [Weekday; 2], batch_wait_days: Days }
data House { workshop: Workshop, panels: [(Width, Width); 4], windows: [(Opening, Estimate); 6] }

type Surprise =
  | nothing
  | rot(window: Which, is_upper: Bool, work_days_left: Weeks, more_drying: Days)
  | booking(days_ahead: Weeks, extra_days: Days, room: Room?)
  | days_pass(Days)
  | new_estimate(window: Which, estimate: Estimate)
  | new_workshop(Workshop)
  | new_panel(window: Which, panel: Few)
  | crash

type CalendarChange =
  | nothing
  | close(is_workshop: Bool, days_ahead: Days, extra_days: Days)
  | reopen(closure: Which)
  | offer(days_ahead: Days)
  | withdraw(extra_visit: Which)

data Threat is Json { event: Text, late_windows: List<LateWindow> }
data Unplanned { window: Text, reason: Text }
data Plan is Json { threats: List<Threat>, unplanned: List<Unplanned>, visits: List<Visit> }
data WithThreats is Json { threats: List<Threat> }
data EventReply is Json { id: Text, late_windows: List<LateWindow> }
data EventList is Json { events: List<EventReply> }

fn pairs(threats: [Threat]) -> Set<(Text, Text)> {
  Set.of(threats.flat_map(threat => threat.late_windows.map(late => (threat.event, late.window))))
}

fn threats_in(body: Str) -> Set<(Text, Text)> { pairs(json.decode<WithThreats>(body).threats) }

fn date(number: Int) -> Text { "{time.Date.from_day_number(number)}" }

// The names aren't in the order of the queue.
fn window_name(which: Int) -> Text { "window-{(which * 5 + 2) % 6}" }

fn panel_name(number: Few) -> Text { "panel-{number - 1}" }

fn set_workshop(edit model: Model, workshop: Workshop) {
  expect joiner().put("/workshop", json.encode(workshop)).status() == 200
  model.capacity = workshop.capacity
  model.weekdays = workshop.visit_days.map(weekday => Int(weekday) + 1)
}

fn enter(edit model: Model, window: Str, estimate: Estimate) {
  status = joiner().put("/repairs/{window}", json.encode(estimate)).status()
  expect status == if model.away.has(window) { 409 } else { 200 }
  if status == 200 { model.waiting[window] = estimate }
}

fn set_up(house: House) -> Model {
  var model = Model { today: time.date(Clock.now()).day_number(), capacity: 0, weekdays: [] }
  set_workshop(edit model, house.workshop)
  places = `{"rooms":["hall","attic","study"],"views":["lawn"]}`
  expect manager().put("/house", places).status() == 200

  for at, (one_end, other_end) in house.panels {
    (least, greatest) = (min(one_end, other_end), max(one_end, other_end))
    panel = json
      .object()
      .object("width_mm", json.object().put("min", least).put("max", greatest))
      .object("height_mm", json.object().put("min", 1).put("max", 1))
    expect joiner().put("/panels/panel-{at}", panel.finish()).status() == 200
    model.panels["panel-{at}"] = (least, greatest)
  }

  for at, (opening, estimate) in house.windows {
    views: List<Text> = if opening.faces_lawn { ["lawn"] } else { [] }
    window = json.object()
      .put("room", opening.room.name)
      .put("views", views)
      .put("width_mm", opening.width)
      .put("height_mm", 1)
    expect manager().put("/windows/{window_name(at)}", window.finish()).status() == 200
    model.windows[window_name(at)] = opening
    enter(edit model, window_name(at), estimate)
  }

  model
}

fn find_rot(edit model: Model, window: Str, is_upper: Bool, work_days_left: Int, more_drying: Int) {
  edit away = model.away.get(window) else panic("it's away")
  edit sash = away.sashes[if is_upper { 0 } else { 1 }]
  sash = Sash {
    since: model.today,
    work_days: work_days_left,
    drying_days: sash.drying_days + more_drying,
  }

  name = if is_upper { "upper" } else { "lower" }
  revision =
    json.object().put("work_days_left", work_days_left).put("drying_days", sash.drying_days)
  reply = send_revision(window, "\"{name}\":{revision.finish()}")
  expect reply.status() == 200 and threats_in(reply.body) == model.threats()
}

fn book(edit model: Model, first: Int, last: Int, room: Room?) {
  places = if room is some(needed) { "\"rooms\":[\"{needed.name}\"]" } else { `"views":["lawn"]` }
  reply = manager().post("/events", event(date(first), date(last), places))
  expect reply.status() == 201

  EventReply { id, late_windows } = json.decode<EventReply>(reply.body)
  model.events.push(Event { id, first, last, room })
  expect pairs([Threat { event: id, late_windows }]) == model.threats().filter(pair => pair.0 == id)
}

// It picks a window that's away, if there is one.
fn try_panel(edit model: Model, which: Which, panel: Few) {
  away = model.away.keys()
  window = if away.is_empty() { window_name(which) } else { away[which % away.size] }
  reply = change_panel(window, panel_name(panel))
  match model.change_panel(window, panel_name(panel)) {
    some(code) => expect refusal(reply) == code
    none => expect reply.status() == 200 and reply.text_at("panel") == panel_name(panel)
  }
}

fn Surprise.happen(self, edit model: Model) {
  match self {
    :nothing => {}
    :rot(which, is_upper, work_days_left, more_drying) => if not model.away.is_empty() {
      window = model.away.keys()[which % model.away.size]
      find_rot(edit model, window, is_upper, work_days_left, more_drying)
    }
    :booking(days_ahead, extra_days, room) => {
      first = model.today + days_ahead
      book(edit model, first, first + extra_days, room)
    }
    :days_pass(count) => {
      wait(day * count)
      model.today += count
    }
    :new_estimate(which, estimate) => enter(edit model, window_name(which), estimate)
    :new_workshop(workshop) => set_workshop(edit model, workshop)
    :new_panel(which, panel) => try_panel(edit model, which, panel)
    :crash => {
      kill()
      start([])
    }
  }
}

fn CalendarChange.happen(self, edit model: Model) {
  reply = match self {
    :nothing => return
    :close(is_workshop, days_ahead, extra_days) => {
      (first, last) = (model.today + days_ahead, model.today + days_ahead + extra_days)
      closed = if is_workshop {
        close_workshop(date(first), date(last))
      } else {
        close_house(date(first), date(last))
      }

      model.closures.push(Closure { id: closed.text_at("id"), is_workshop, first, last })
      closed
    }
    :reopen(which) => {
      if model.closures.is_empty() { return }
      today = model.today
      edit closure = model.closures[which % model.closures.size]
      (owner, place) = if closure.is_workshop {
        (joiner(), "workshop")
      } else {
        (manager(), "house")
      }

      reopened = owner.delete("/{place}/closures/{closure.id}")
      if closure.last < today { return expect_status(reopened, 404) }
      closure.last = today - 1
      reopened
    }
    :offer(days_ahead) => {
      offered = offer_visit(date(model.today + days_ahead))
      if model.is_closed(model.today + days_ahead) {
        expect refusal(offered) == "closed"
        return
      }

      model.extra_visits.add(model.today + days_ahead)
      offered
    }
    :withdraw(which) => {
      if model.extra_visits.is_empty() { return }
      offered = model.extra_visits.keys()[which % model.extra_visits.size]
      withdrawn = withdraw_visit(date(offered))
      if offered < model.today { return expect_status(withdrawn, 404) }
      model.extra_visits.retain(each => each != offered)
      withdrawn
    }
  }

  expect threats_in(reply.body) == model.threats()
}

fn expect_status(reply: Reply, status: Int) { expect reply.status() == status }

data AwayReply { window: Text, panel: Text, ready_on: time.Date }
data Repairs is Json { away: List<AwayReply> }

// Returns the served plan, once the model has lived through all of it.
fn checked_plan(model: Model) -> Plan {
  var plan = json.decode<Plan>(manager().get("/plan").body)

  // The returns of one visit are in no particular order.
  for edit visit in plan.visits { visit.returns.sort_by(each => each.window[..]) }

  expect pairs(plan.threats) == model.threats()
  events = json.decode<EventList>(manager().get("/events").body).events
  expect pairs(events.map(each => Threat { event: each.id, late_windows: each.late_windows }))
    == model.threats()

  for each in model.events {
    threat = plan.threats.first_where(threat => threat.event == each.id) else continue
    for late in threat.late_windows { expect late == model.late_window(each, late.window) }
  }

  for each in json.decode<Repairs>(manager().get("/repairs").body).away {
    expect each.ready_on == model.ready_on(each.window)
    expect each.panel == model.away[each.window].panel
  }

  var future = model
  for visit in plan.visits {
    for each in visit.returns {
      if model.away.has(each.window) { expect_named_if_late(model, plan, each.window, visit.date) }
    }

    for each in visit.collections {
      expect plan.visits.any(
        later => later.date == each.back_on
          and later.returns.any(back => back.window == each.window)
      )
    }

    future.make(visit)
  }

  // Every window ends up back in place, and repaired unless no panel fits it.
  expect future.away.is_empty()
  expect plan.unplanned.map(each => each.window).sorted() == future.waiting.keys().sorted()
  for each in plan.unplanned {
    expect each.reason == "no_fitting_panel"
      and model.panels.all((panel, _) => not model.fits(panel, each.window))
  }

  plan
}

fn expect_named_if_late(model: Model, plan: Plan, window: Text, back: time.Date) {
  for each in model.events {
    if model.needs(each, window) and back.day_number() >= each.first {
      expect pairs(plan.threats).has((each.id, window))
    }
  }
}

data SentVisit is Json { returned: List<Text>, collected: List<Return> }

// Records the plan's first visit on its day, or just its returns. Returns false if there's none
// left.
fn follow_plan(edit model: Model, returns_first: Bool) -> Bool {
  var visits = checked_plan(model).visits
  if visits.is_empty() { return false }
  var visit = visits.remove(0)
  if returns_first and not visit.returns.is_empty() and not visit.collections.is_empty() {
    visits.insert(0, Visit { ..visit, returns: [] })
    visit.collections = []
  }

  wait(day * (visit.date.day_number() - model.today))
  sent = SentVisit {
    returned: visit.returns.map(each => each.window),
    collected: visit.collections.map(each => Return { window: each.window, panel: each.panel }),
  }

  reply = joiner().post("/visits", json.encode(sent))
  expect reply.status() == 201
  model.make(visit)
  expect threats_in(reply.body) == model.threats()
  expect checked_plan(model).visits == visits
  true
}

test "every planned visit is accepted, and every late window is named, whatever turns up" (
  house: House,
  surprises: [(Bool, CalendarChange, Surprise, CalendarChange, Surprise); 5],
  returns_first_after: Bool,
) {
  set_time_limit(120s)
  with_server(() => {
    var model = set_up(house)
    for (returns_first, first, second, third, fourth) in surprises {
      _ = follow_plan(edit model, returns_first)
      first.happen(edit model)
      second.happen(edit model)
      third.happen(edit model)
      fourth.happen(edit model)
    }

    while follow_plan(edit model, returns_first_after) {}
  })
}

type Short = Int where 0 <= it <= 2
type DaysAgo = Int where -1 <= it <= 8

// The repairs are short, so that whole absences fall within the week that a visit can go back.
data Entry {
  is_next_day: Bool,
  days_ago: DaysAgo,
  window: Which,
  panel: Few,
  work_days: Short,
  new_panel: Few?,
}

fn Entry.send(self, edit model: Model) {
  if @is_next_day { Surprise.days_pass(1).happen(edit model) }
  if @new_panel is some(number) { try_panel(edit model, @window, number) }
  (window, panel, dated) = (window_name(@window), panel_name(@panel), model.today - @days_ago)
  reply = if model.away.has(window) {
    put_back_on(date(dated), window)
  } else {
    upper = SashEstimate { work_days: @work_days, drying_days: 0 }
    lower = SashEstimate { work_days: 0, drying_days: 1 }
    enter(edit model, window, Estimate { upper, lower })
    collect_on(date(dated), window, panel)
  }

  match model.enter_visit(dated, window, panel) {
    some(code) => expect refusal(reply) == code
    none => expect reply.status() == 201 and threats_in(reply.body) == model.threats()
  }
}

test "visits that are entered late, in any order, are accepted just when the model has them fit" (
  house: House,
  weeks: [(CalendarChange, Surprise, CalendarChange, [Entry; 16]); 4],
) {
  set_time_limit(120s)
  with_server(() => {
    var model = set_up(house)
    for (first, second, third, entries) in weeks {
      first.happen(edit model)
      second.happen(edit model)
      for at, entry in entries {
        if at == 8 { third.happen(edit model) }
        entry.send(edit model)
      }

      _ = checked_plan(model)
    }
  })
}
