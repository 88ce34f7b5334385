# Sashes Out for Repair

This is an HTTP service that books a historic house's windows into a joiner's workshop. The joiner takes a window's two sashes away for several weeks, and a temporary panel fills the opening until they're back. The house's manager needs certain rooms and outside views to be whole for events.

The manager enters the windows and the events, and the joiner enters the panels and the estimates. The service then plans visits that return one batch and collect the next. It works around holidays, plans again when rot turns up, and names the windows that threaten an event.

## Running it

Build the service, and start it with a token for the manager and one for the joiner.

    stet build
    MANAGER_TOKENS=mary:example-token-for-mary JOINER_TOKENS=joe:example-token-for-joe tmp/main

Use long random tokens for real. Several people can share a role, as in `mary:TOKEN,max:TOKEN`. The service listens on `HOST` and `PORT` (127.0.0.1:8080), and keeps its data in the folder `DATA` (data/).

**Every date is in UTC,** wherever the house is, and so is "today". In another shell, define two helpers, which need curl and Python. The first sends a request as mary or joe, and the second prints a date in UTC.

    call() { curl -s -H "Authorization: Bearer [REDACTED]" -X "$2" "127.0.0.1:8080$3" ${4:+--json} ${4:+"$4"}; echo; }
    in_days() { python3 -c "from datetime import *; print(datetime.now(timezone.utc).date() + timedelta($1))"; }

Enter a window, a garden party that needs it, a panel and an estimate, and ask for the plan.

    party=$(in_days 35)
    call mary PUT /house '{"rooms": ["library"], "views": ["lawn"]}'
    call mary PUT /windows/library-1 '{"room": "library", "views": ["lawn"], "width_mm": 900, "height_mm": 1500}'
    call mary POST /events '{"title": "Garden party", "first_day": "'$party'", "last_day": "'$party'", "views": ["lawn"]}'
    call joe PUT /panels/small '{"width_mm": {"min": 800, "max": 1000}, "height_mm": {"min": 1400, "max": 1700}}'
    call joe PUT /repairs/library-1 '{"upper": {"work_days": 3, "drying_days": 7}, "lower": {"work_days": 7, "drying_days": 7}}'
    call mary GET /plan

The plan collects library-1 on the first Monday, and returns it two weeks later. Suppose that the joiner takes it today, and finds rot.

    call joe POST /visits '{"collected": [{"window": "library-1", "panel": "small"}]}'
    call joe POST /repairs/library-1/revisions '{"lower": {"work_days_left": 30}, "reason": "Rot in the bottom rail"}'

The last reply says that library-1 threatens the garden party. Next the joiner enters a week's holiday, and offers an extra visit.

    call joe POST /workshop/closures '{"title": "Holiday", "first_day": "'$(in_days 7)'", "last_day": "'$(in_days 13)'"}'
    call joe PUT /workshop/extra-visits/$(in_days 44)

The first reply has library-1 ready a week later than it was, and the second has it back on the extra visit. Finally, the joiner records a second window that was taken yesterday.

    call mary PUT /windows/library-2 '{"room": "library", "views": [], "width_mm": 900, "height_mm": 1500}'
    call joe PUT /panels/spare '{"width_mm": {"min": 800, "max": 1000}, "height_mm": {"min": 1400, "max": 1700}}'
    call joe PUT /repairs/library-2 '{"upper": {"work_days": 3, "drying_days": 4}, "lower": {"work_days": 3, "drying_days": 4}}'
    call joe POST /visits '{"date": "'$(in_days -1)'", "collected": [{"window": "library-2", "panel": "spare"}]}'
    call joe GET /repairs

library-2's `left_on` is yesterday, and it's ready in six days.

## The manager's tasks

### Describe the house
Send the names of all the `rooms` and `views` to `PUT /house`. Then send each window to `PUT /windows/:id`, with its `room`, the `views` that it's seen in, and its opening's `width_mm` and `height_mm`. Give all four every time, even if `views` is `[]`.

### Book or move an event
Send a `title`, `first_day` and `last_day` to `POST /events`, with the `rooms`, the `views` or both that it needs. To change it, use `PUT /events/:id` and give both lists, though one may be empty. An event is accepted even if a window that's away can't be back for it, and the reply names that window in `late_windows`.

### Close the house
Send a `title`, `first_day` and `last_day` to `POST /house/closures`. No visits are planned on those days, but the joiner's work goes on. A closure can't begin in the past.

### Watch for threats
An event is threatened when a window that it needs is away and can't be back in time. The service sends no alerts, so look at `GET /plan` or `GET /events` to learn of rot or a missed visit. A write that causes a threat also names it in its reply.

A late window's `earliest_return` is the first visiting day on which it's ready. If `extra_visit_would_help` is true, a trip on some other day that isn't closed would get that window back in time, though the event may have other late windows.

## The joiner's tasks

### Set up the workshop
Send each panel to `PUT /panels/:id`, with the range of openings that it fits. `PUT /workshop` changes the settings, which begin as `{"capacity": 4, "visit_days": ["monday"], "batch_wait_days": 14}`. Those are how many windows can be away at once, the usual days for visits, and how long a dry window may wait to share a trip.

### Enter an estimate
Send the `work_days` and `drying_days` of the `upper` and `lower` sashes to `PUT /repairs/:window`. You can correct or withdraw an estimate until the window is collected.

Work is counted in days when the workshop is open. Drying is counted in dates, from the day that the work is expected to end. Paint that goes on at five on Monday counts as a day dry on Tuesday morning, so add a day if the hours matter.

Windows queue in the order that their estimates were first entered. One that can't go yet is passed over, and keeps its place. To send a window to the back, withdraw its estimate and enter it again.

### Read the plan
`GET /plan` lists the coming `visits` and the `threats`. It also lists the windows that are `unplanned`, because they have `no_fitting_panel`, or `no_free_dates` in the next ten years. Visits are planned on visiting days, which are the usual and extra days on which neither the workshop nor the house is closed.

The plan is worked out afresh for each request, so a new event, estimate or revision can move any collection that hasn't happened. A visit that isn't recorded moves to the next visiting day.

### Record a visit
Send `POST /visits` the names of the windows that you `returned`, and the `window` and `panel` of each that you `collected`. The visit may differ from the plan if it breaks no rule, and it can't be undone.

Enter a day's returns together, and its collections together. Once a return is recorded for today, the plan's other returns and the threats go on from tomorrow. If today is a visiting day, the plan still has today's collections, with the panels and the room that are free now. Once a collection is recorded for today, the whole plan goes on from tomorrow.

A collection with today's date gets `closed` on a closed day, `workshop_full` if there's no room, and `needed_for_event` if the window can't be back for one. If the sashes have really gone, enter it tomorrow as a late visit.

### Record a visit late
Give the visit a `date`, which may be up to seven days ago. Any other gets `in_the_future` or `too_long_ago`. A collection that's dated before today has already happened, so a closed day, a full workshop or an event never refuses it. Its reply names the threats as they stand today.

Enter late visits oldest first. A late collection gets `window_away` or `panel_in_use` if, at any time since its date, the records have that window away or that panel in use. That counts every panel that a window has had, before and after a change.

### Report rot, an overrun or a new coat
Send a `reason` to `POST /repairs/:window/revisions`, with a new `work_days_left` or `drying_days` for `upper`, `lower` or both. `work_days_left` counts from today, and the sash's drying starts again in full after it, even if it's 0.
- If the work overruns, report it. Otherwise the extra days count as drying, and the sash can go back wet.
- If days were lost before today, as to illness, report those too, since a closure can't begin in the past.
- For a new coat, send `"work_days_left": 0` too, so that it dries from today. `drying_days` alone counts from the old end of work, and raising it gets `already_dry` if the sash would still be dry today.
- If a sash's drying time is 0, a `work_days_left` above 0 needs `drying_days` too, which may be 0. Without it, the revision gets `drying_needed`.
- Once a window is collected, its drying time can only grow, even if it was mistyped.

### Put a mistake right
If a collection's date was typed too early, its sashes will look dry too soon. Send a revision with the `work_days_left` of both sashes, even if that's 0, so that their work and drying count from today. The window's `left_on` stays as it was typed.

If the wrong panel was entered, or a panel has broken, send another `panel` to `PUT /repairs/:window/panel`. It has to fit, and be in no other window. The old one is free from today, and the window's dates and the recorded visits don't change.

### Take a holiday, or offer an extra visit
Send a `title`, `first_day` and `last_day` to `POST /workshop/closures`. No visits are planned on those days, and work stops, even on sashes that are already away. Paint goes on drying.

`PUT /workshop/extra-visits/:date` offers a day on which you can come, besides the usual ones. A closed day gets `closed`.

## Routes

Both roles can read everything.

| Read | What it shows |
|-|-|
| `GET /plan` | The coming visits, the threats and the unplanned windows |
| `GET /repairs` | The windows that are `away`, and the queue of those `waiting` |
| `GET /calendar` | The `closures` that aren't over, by `first_day`, and the coming `extra_visits` |
| `GET /visits` | Past visits, by date and then as they were entered, with the newest first |
| `GET /events`, `/events/:id` | The coming events or one event, with its `late_windows` |
| `GET /house`, `/windows`, `/windows/:id`, `/panels`, `/workshop` | What was entered |

| Write | Who may send it |
|-|-|
| `PUT /house` | The manager |
| `PUT`, `DELETE /windows/:id` | The manager |
| `POST /events`, and `PUT`, `DELETE /events/:id` | The manager |
| `POST /house/closures`, and `DELETE /house/closures/:id` | The manager |
| `PUT /workshop` | The joiner |
| `PUT`, `DELETE /panels/:id` | The joiner |
| `PUT`, `DELETE /repairs/:window` | The joiner |
| `POST /repairs/:window/revisions`, and `PUT /repairs/:window/panel` | The joiner |
| `POST /visits` | The joiner |
| `POST /workshop/closures`, and `DELETE /workshop/closures/:id` | The joiner |
| `PUT`, `DELETE /workshop/extra-visits/:date` | The joiner |

Past visits come 100 at a time, so pass a reply's `next` as `?from=` to get more. A reply has all the `threats` if it's to a visit, a revision, a change to the calendar, or a `PUT` of a window or the workshop.

A refusal is a 409 such as `{"error": "not_dry", "message": "library-1 isn't ready until 2027-03-15."}`, and saves nothing. Send an `idempotency-key` header to make a retry safe for a day. NOTES.md has the finer rules.

## Limits

Names are 1 to 40 lower-case letters, digits or hyphens. There can be 300 rooms, 20 views, 1,000 windows, 50 panels, 1,000 coming events, 200 coming closures of both kinds together, and 200 coming extra visits. An opening can measure 10 m, a closure can span 366 days, and an estimate or a revision can have 365 days of work and 120 of drying.

The plan isn't always the best one. It looks no further ahead than the next trip, so another plan may be shorter, or may find dates for a window that this one leaves unplanned.
- The queue's order comes first. A window can lose its last gap before an event to one that's ahead of it, and the plan gives no hint of that. Sending the other window to the back of the queue may help.
- Dry windows don't wait to share a trip if an event would then stop a window that could have gone now. But they do wait if that window would only lose its panel or its place on the trip to another. A lower `batch_wait_days` may help.

The records have limits too.
- A forgotten collection can't be entered once its panel is recorded in another window after its date. If the window has been repaired and put back, withdraw its estimate, or it stays in the queue.
- A dry window that's left out of a day's returns is named as a threat to any event that needs it by its next visiting day. Offering today as an extra visit doesn't clear that, but recording its return does.
- Take a backup before an upgrade, since an older build may refuse the newer data. If the store's log is cut short, the service starts with the part that's left, and only logs a torn write.

## What's proved, and what's only tested

`stet prove --thorough` runs the proofs, and `stet test --thorough --scripts` runs the tests. What's proved "of every route" below is also checked again at each save, by the rules in src/rules/.

All the proofs go by what's recorded. "Dry" is counted in dates, from the day that the joiner expects the work to end. A window is only "away" once its collection is accepted. Until then, no threat names it and its panel counts as free, even if the sashes have really gone.

The proofs trust the store and the server's libraries. They take as given what "fits" and "needs" mean, which weekday a date is, and what day it is now, and those are only tested. So is that each handler passes on the request, stores what was sent, and sends the reply that was proved.

### No sash goes out without a panel
These are proved:
- Every route leaves each window that's away with a panel that fits it and is in no other window.
- Each window that the plan books out gets a panel that fits. No other window has that panel meanwhile, counting those already away.
- A change of panel is accepted just when the window is away, and the panel fits it and is in no other window. The window gets that panel and keeps its dates, and no other window that's away is touched. That the checks at each save then let it through is only tested.

Two things are checked at each save, and not proved. A late collection's panel was free on every night since its date, and each change of panel is recorded under its day and never altered. Working those nights out from the past visits and changes of panel is only tested.

### Both sashes travel together
They share one record, so they can't be in different places. It's proved of every route that a window is never both away and waiting.

### Drying time is never shortened
These are proved of every route:
- A sash leaves with all the drying time of its estimate, and its work ends no earlier than the day that it left. From then on that time never goes down, and the end of its work is never moved into the past.
- A sash whose drying time is raised isn't dry on that day.
- A window stays away, and so keeps a panel, until both its sashes are dry.
- When the workshop's closures change, each sash that's away keeps as many open days of work as it had left.

These are proved too:
- A revision gives a sash its `work_days_left` in open days, counting from today. Its work ends the day after the last of them, or today if there are none. A sash with no drying time is only given more work if the revision says how long it must dry.
- A recorded visit counts each sash's work in open days from its date, and each window that it returns was dry on that date.
- The plan books a window out for at least each sash's open days of work and then its drying. It brings back every window that's away, and only once it's dry.

### Events, closed days and the workshop's capacity are respected
These are proved:
- No route lets a window leave with today's date if today is closed, if the workshop is full, or if an event needs it between now and the first visiting day on which it's due to be dry.
- Every visit in the plan is on a usual or extra day that no closure covers. If the plan collects a window, no event needs it before it's back.
- The planner's bookings, which the plan is made from, are on visiting days, and no collection in them overfills the workshop. They get a window that's already away back for every event that a visit on those days could. Today doesn't count once it has a recorded visit.

These are only tested:
- A window only leaves a view, and an event only loses a room or a view, when the manager sends that list without it.
- A change to the calendar leaves its other coming closures and extra visits as they were, and is refused when it should be.

### A delay names the windows responsible
These are proved:
- Each event that isn't over names exactly the windows that it needs, that are away, and that can't come back dry on a visiting day before it starts. Today doesn't count once it has a recorded visit. That holds in the plan, the list of events, and every reply that has `threats`.
- If the plan brings a window that's away back too late for an event, its threats name the window for that event.

These are only tested:
- No other write can threaten an event without saying so. src/delays.tests draws writes to every route, and fails if the server has one that it doesn't send.
- The reply about a single event has the right `late_windows`.
- A late window has the right dates and `extra_visit_would_help`.

### The records say what happened
These are proved of every route:
- A window leaves today or on one of the seven days before.
- A recorded visit is never changed or removed.
- No write changes which of the past seven days were closed, or had an extra visit.

These are proved of a recorded visit:
- It takes out each window that it lists, with the panel that it names, and puts back each one that it returns. It's added to the past visits, under its date.
- It collects no window that a visit with a later date, up to today, has returned.
- A window can always be returned if it's away and was dry on that date.
- A waiting window can always be collected if its panel fits and is free, and no later visit or change of panel is in the way. Only with today's date does it also need room in the workshop, and no event in the way. This rule and the one above are proved of each step for one window. That the whole visit is then accepted, unless it collects today and today is closed, is only tested.

A late collection gets the dates that it would have had on the day. The part that's proved is that a change of closures gives a sash the same dates as counting its work again from the start, and the rest is only tested. So is which late visits are refused, and with which code. src/seasons.tests enters them in any order, and checks each answer against a plain model.

### The plan can be followed, and forgets no window
These are proved:
- Every waiting window is either collected or listed as unplanned.
- The plan returns nothing today once any visit is recorded for today, and has no visit today once a collection is.

These are only tested:
- The plan collects the windows that can go, and gives the right reason for each that's unplanned.
- A window that the plan collects is among the returns on its `back_on` date, and on no other.
- Each batch is filled in the order of the queue. The plan doesn't change while it's followed, even if a visit's returns are entered before its collections.
- Dry windows wait to share a trip when they should, and not if an event would stop a window on that trip that could have gone now.
- Each planned visit is accepted when it's recorded. src/seasons.tests follows the plan on drawn houses, through rot, new events, changes of panel, changes to the calendar and missed visits. It checks the plan and the threats against the plain model.

### Each role keeps to its own job
It's proved that every route but the health check needs a signed-in caller, and that no route which only takes `GET` is a write.

It's checked at each save, and not proved, that only the manager changes the house, its windows, its closures and its events, and only the joiner changes the rest. The exception is that an estimate goes when its window is removed.

Which token has which role is only tested, and so is that each write refuses the other role. That test finds new routes by itself.

### Nothing is lost, even at the limits
The limits on panels, windows, events, closures and extra visits are checked at each save, and not proved. Simultaneous requests, crashes and retries are only tested. So is running at every limit at once (test/largest.py), where a plan takes up to a second or two.
