# Sashes Out for Repair

An HTTP service that books a historic house's windows into a joiner's workshop. The manager lists the windows and books rooms and outside views for events. The joiner lists the temporary panels and enters estimates. The service plans visits that return one batch and collect the next, works around holidays, replans when rot turns up, and names the windows that threaten an event.

## Running it

Build it with `stet build`, and give the manager and the joiner a token each. Use long random ones for real. Several people can share a role, as in `mary:TOKEN,max:TOKEN`.

    MANAGER_TOKENS=mary:example-token-for-mary JOINER_TOKENS=joe:example-token-for-joe tmp/main

It listens on `HOST` and `PORT` (127.0.0.1:8080), and keeps its data in the folder `DATA` (data/). In another shell:

    call() { curl -s -H "Authorization: Bearer [REDACTED]" -X "$2" "127.0.0.1:8080$3" ${4:+--json "$4"}; echo; }
    in_days() { python3 -c "from datetime import *; print(date.today() + timedelta($1))"; }
    party=$(in_days 35)

    call mary PUT /house '{"rooms": ["library"], "views": ["lawn"]}'
    call mary PUT /windows/library-1 '{"room": "library", "views": ["lawn"], "width_mm": 900, "height_mm": 1500}'
    call mary POST /events '{"title": "Garden party", "first_day": "'$party'", "last_day": "'$party'", "views": ["lawn"]}'
    call joe PUT /panels/small '{"width_mm": {"min": 800, "max": 1000}, "height_mm": {"min": 1400, "max": 1700}}'
    call joe PUT /repairs/library-1 '{"upper": {"work_days": 3, "drying_days": 7}, "lower": {"work_days": 7, "drying_days": 7}}'
    call mary GET /plan

    call joe POST /visits '{"collected": [{"window": "library-1", "panel": "small"}]}'
    call joe POST /repairs/library-1/revisions '{"lower": {"work_days_left": 30}, "reason": "Rot in the bottom rail"}'

The last reply says that the garden party is threatened, and by library-1.

The joiner enters a week's holiday, and offers an extra visit after it, like this:

    call joe POST /workshop/closures '{"title": "Holiday", "first_day": "'$(in_days 7)'", "last_day": "'$(in_days 13)'"}'
    call joe PUT /workshop/extra-visits/$(in_days 44)
    call mary GET /calendar

The first reply has library-1 ready a week later than it was, and the second has it back on the extra visit.

A visit that's entered the morning after gives its `date`. Here the joiner took a second window yesterday:

    call mary PUT /windows/library-2 '{"room": "library", "views": [], "width_mm": 900, "height_mm": 1500}'
    call joe PUT /panels/spare '{"width_mm": {"min": 800, "max": 1000}, "height_mm": {"min": 1400, "max": 1700}}'
    call joe PUT /repairs/library-2 '{"upper": {"work_days": 3, "drying_days": 4}, "lower": {"work_days": 3, "drying_days": 4}}'
    call joe POST /visits '{"date": "'$(in_days -1)'", "collected": [{"window": "library-2", "panel": "spare"}]}'
    call joe GET /repairs

library-2's `left_on` is yesterday, and it's ready in six days.

## Routes

Both roles can read everything. `GET` works on `/house`, `/windows`, `/windows/:id`, `/events`, `/events/:id`, `/panels` and `/workshop`, and on these:

| Read | Shows |
|-|-|
| `GET /plan` | The coming `visits`, the `threats` to events, and windows that are `unplanned`, for `no_fitting_panel` or `no_free_dates` |
| `GET /repairs` | The windows that are `away`, and the queue of those `waiting` |
| `GET /calendar` | The `closures` that aren't over, by `first_day`, and the `extra_visits` from today on |
| `GET /visits` | Past visits, newest first by date, and then the last entered first, 100 at a time. Pass a reply's `next` as `?from=` |

| Write | Who | Notes |
|-|-|-|
| `PUT /house` | manager | The names of all the `rooms` and `views` |
| `PUT`, `DELETE /windows/:id` | manager | Its room, the `views` that it's seen in, and its opening's size. All have to be given, even if `views` is `[]`. The reply to a `PUT` has all the `threats` |
| `POST /events`, and `PUT`, `DELETE /events/:id` | manager | It needs `rooms`, `views` or both. A `PUT` has to give both lists, though one may be empty. The reply's `late_windows` can't be back for it |
| `POST /house/closures`, and `DELETE /house/closures/:id` | manager | A `title`, `first_day` and `last_day`, from today on and for 366 days at most. There are no visits then, but work goes on. The reply has all the `threats` |
| `PUT`, `DELETE /panels/:id` | joiner | The range of openings that it fits |
| `PUT /workshop` | joiner | At first, `{"capacity": 4, "visit_days": ["monday"], "batch_wait_days": 14}`. A dry window may wait that long to share a trip. The reply has all the `threats` |
| `POST /workshop/closures`, and `DELETE /workshop/closures/:id` | joiner | As for the house, but work stops too, including on sashes that are already away. Paint goes on drying. The reply has all the `threats` |
| `PUT`, `DELETE /workshop/extra-visits/:date` | joiner | A day on which the joiner can come, besides the usual ones. A closed day gets `closed`. The reply has all the `threats` |
| `PUT`, `DELETE /repairs/:window` | joiner | The estimate for both sashes, until they're collected |
| `POST /repairs/:window/revisions` | joiner | After that, a new `work_days_left` or `drying_days` for `upper`, `lower` or both, and a `reason`. If a sash's drying time is 0, a `work_days_left` above 0 needs `drying_days` too, which may be 0, or it gets `drying_needed`. Raising `drying_days` alone gets `already_dry` if the sash would still be dry today. The reply has all the `threats` |
| `PUT /repairs/:window/panel` | joiner | Another `panel` for a window that's away, if the wrong one was entered or it has broken. It has to fit, and be in no other window. The old one is free from today, and the window's dates and the recorded visits don't change. The reply is the window as `GET /repairs` shows it |
| `POST /visits` | joiner | The windows `returned`, by name, and those `collected`. Its `date` is today unless it's given, and may be up to seven days ago. Any other gets `in_the_future` or `too_long_ago`. The reply has all the `threats`, as they stand today |

A visiting day is a usual or extra day on which neither the workshop nor the house is closed. Work is counted in days when the workshop is open. Drying is counted in dates, from the day that the work is expected to end, so there are four things for the joiner to do:
- If the work overruns, report it in a revision. Otherwise the extra days count as drying, and the sash can go back wet.
- For a new coat, send `"work_days_left": 0` too, so that it dries from today. `drying_days` alone counts from the old end of work.
- If days were lost before today, as to illness, report those in a revision too. A closure can't begin in the past.
- If the hours matter, add a day to `drying_days`. Paint that goes on at five on Monday counts as a day dry on Tuesday morning.

Enter a day's returns together, and its collections together. Once a return is recorded for today, the plan's other returns and the threats go on from tomorrow. If today is a visiting day, the plan still has today's collections, with the panels and the room that are free now. Once a collection is recorded for today, the whole plan goes on from tomorrow.

A collection with today's date gets `closed` on a closed day, `workshop_full` if there's no room, and `needed_for_event` if the window can't be back for one. If it gets one of those three and the sashes have really gone, enter it tomorrow, with its `date`. A collection that's dated before today has already happened, so it never gets them, and its reply names any threat to an event that isn't over.

Enter late visits oldest first. A late collection is refused if, at any time since its date, the records have the window away or its panel in use. That counts every panel that a window has had, before and after a change.

Dry windows don't wait to share a trip if an event would stop a window from going on that trip, when it could have gone on their return. The plan looks no further ahead than that, so another plan may be shorter, or may find dates for a window that this one leaves unplanned.

Names are 1 to 40 lower-case letters, digits or hyphens. A refusal is a 409 such as `{"error": "not_dry", "message": "library-1 isn't ready until 2027-03-15."}`, and saves nothing. Send an `idempotency-key` header to make a retry safe for a day. NOTES.md has the finer rules and the limits.

## What's proved, and what's only tested

Proved of every route, and checked again at each save:
- Every window that's away has a panel that fits it and that's in no other window.
- A window leaves today or on one of the seven days before.
- A sash leaves with all the drying time of its estimate, and its work ends no earlier than the day that it left. From then on that time never goes down, and the end of its work is never moved into the past.
- A sash whose drying time is raised isn't dry on that day.
- A window stays away, and so keeps a panel, until both its sashes are dry.
- No window leaves with today's date if today is closed, if the workshop is full, or if an event needs it between now and the first visiting day on which it's due to be dry.
- When the workshop's closures change, each sash that's away keeps as many open days of work as it had left.
- No write changes which of the past seven days were closed, or had an extra visit.
- A window is never both away and waiting, and a recorded visit is never changed or removed.

Both sashes leave and return together because they share one record.

All the proofs go by what's recorded. "Dry" is counted in dates, from the day that the joiner expects the work to end. A window is only "away" once its collection is accepted. Until then, no threat names it and its panel counts as free, even if the sashes have really gone.

Proved of a revision: a sash gets its `work_days_left` in open days, counting from today. Its work ends the day after the last of them, or today if there are none. A sash with no drying time is only given more work if the revision says how long it must dry.

Proved of a change of panel: it's accepted just when the window is away, and the panel fits it and is in no other window. The window gets that panel and keeps its dates, and no other window that's away is touched. That the checks at each save then let it through is only tested.

Proved of a recorded visit:
- It takes out each window that it lists, with the panel that it names, and puts back each one that it returns. It's added to the past visits, under its date.
- Each sash's work is counted in open days from that date, and each window that it returns was dry on that date.
- It collects no window that a visit with a later date, up to today, has returned.
- A window can always be returned if it's away and was dry on that date.
- A waiting window can always be collected if its panel fits and is free, and no later visit or change of panel is in the way. Only with today's date does it also need room in the workshop, and no event in the way. This rule and the one above are proved of one window at a time. That the whole visit is then accepted, unless it collects today and today is closed, is only tested.

A late collection that's accepted gets the dates that it would have had on the day. The part that's proved is that a change of closures gives a sash the same dates as counting its work again from the start. The rest is only tested.

Proved of the plan, from the stored rows to the names and dates in it:
- Every visit is on a usual or extra day, and no closure covers it.
- It returns nothing today once any visit is recorded for today, and has no visit today once a collection is.
- Each window that it books out gets a panel that fits, for at least each sash's open days of work and then its drying, and no event needs the window meanwhile. No other window has that panel then, counting those already away.
- Every window that's away is brought back, and only once it's dry. If that's too late for an event, the plan's threats name the window for that event.
- Every waiting window is either collected or listed as unplanned. That the plan collects those that can go is only tested.

Proved of the planner's bookings, which the plan is made from:
- They're on visiting days, and no collection overfills the workshop.
- A window that's already away is back for every event that a visit on those days could get it back for. Today doesn't count once it has a recorded visit.

Proved of the threats: each event that isn't over names exactly the windows that it needs, that are away, and that can't come back dry on a visiting day before it starts. Today doesn't count once it has a recorded visit. That holds in the plan, the list of events, and every reply that has `threats`.

Every route but the health check is proved to need a signed-in caller, and no route that only takes `GET` is a write.

Only checked at each save, and not proved:
- That only the manager changes the house, its windows, its closures and its events, and only the joiner changes the rest. The exception is that an estimate goes when its window is removed.
- That a late collection's panel was free on every night since its date. Working those nights out from the past visits and changes of panel is only tested.
- That each change of panel is recorded under its day, and that the record is never altered.
- The limits on panels, windows, events, closures and extra visits.

Only tested:
- What "fits" and "needs" mean, which weekday a date is, and what day it is now. The proofs take those as given, and trust the store and the server's libraries.
- That each handler passes on the request, stores what was sent, and sends the reply that was proved. That includes the `late_windows` in the reply about a single event.
- That no other write can threaten an event without saying so. src/delays.tests draws writes to every route, and fails if the server has one that it doesn't send.
- That a change to the calendar leaves its other coming closures and extra visits as they were, and which of those changes are refused.
- That a window only leaves a view when the manager sends its views without that one, and that an event only loses a room or a view when the manager sends that list without it.
- The dates given for a late window, `extra_visit_would_help`, and the reason that a window is unplanned.
- That a window which the plan collects is among the returns on its `back_on` date, and on no other.
- That the planner fills each batch in the order of the queue, and doesn't change its mind while it's followed, even if a visit's returns are entered before its collections.
- When dry windows wait to share a trip. That includes not waiting if an event would stop a window on that trip that could have gone now.
- That each planned visit is accepted when it's recorded. src/seasons.tests follows the plan on drawn houses, through rot, new events, changes of panel, changes to the calendar and missed visits, and checks the plan and the threats against a plain model.
- Which late visits are refused, and with which code. src/seasons.tests enters them in any order, and checks each answer against the plain model.
- Which token has which role, and that each write refuses the other role. That test finds new routes by itself.
- Simultaneous requests, crashes and retries.
- Running at every limit at once (test/largest.py), where a plan takes a second or two.
