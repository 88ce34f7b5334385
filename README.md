# Sashes Out for Repair

An HTTP service that books a historic house's windows into a joiner's workshop. The manager lists the windows and books rooms and outside views for events. The joiner lists the temporary panels and enters estimates. The service plans visits that return one batch and collect the next, replans when rot turns up, and names the windows that threaten an event.

## Running it

Build it with `stet build`, and give the manager and the joiner a token each. Use long random ones for real. Several people can share a role, as in `mary:TOKEN,max:TOKEN`.

    MANAGER_TOKENS=mary:example-token-for-mary JOINER_TOKENS=joe:example-token-for-joe tmp/main

It listens on `HOST` and `PORT` (127.0.0.1:8080), and keeps its data in the folder `DATA` (data/). In another shell:

    call() { curl -s -H "Authorization: Bearer [REDACTED]" -X "$2" "127.0.0.1:8080$3" ${4:+--json "$4"}; echo; }
    party=$(python3 -c 'from datetime import *; print(date.today() + timedelta(35))')

    call mary PUT /house '{"rooms": ["library"], "views": ["lawn"]}'
    call mary PUT /windows/library-1 '{"room": "library", "views": ["lawn"], "width_mm": 900, "height_mm": 1500}'
    call mary POST /events '{"title": "Garden party", "first_day": "'$party'", "last_day": "'$party'", "views": ["lawn"]}'
    call joe PUT /panels/small '{"width_mm": {"min": 800, "max": 1000}, "height_mm": {"min": 1400, "max": 1700}}'
    call joe PUT /repairs/library-1 '{"upper": {"work_days": 3, "drying_days": 7}, "lower": {"work_days": 7, "drying_days": 7}}'
    call mary GET /plan

    call joe POST /visits '{"collected": [{"window": "library-1", "panel": "small"}]}'
    call joe POST /repairs/library-1/revisions '{"lower": {"work_days_left": 30}, "reason": "Rot in the bottom rail"}'

The last reply says that the garden party is threatened, and by library-1.

## Routes

Both roles can read everything. `GET` works on `/house`, `/windows`, `/windows/:id`, `/events`, `/events/:id`, `/panels` and `/workshop`, and on these:

| Read | Shows |
|-|-|
| `GET /plan` | The coming `visits`, the `threats` to events, and windows that are `unplanned`, for `no_fitting_panel` or `no_free_dates` |
| `GET /repairs` | The windows that are `away`, and the queue of those `waiting` |
| `GET /visits` | Past visits, newest first, 100 at a time. Pass a reply's `next` as `?from=` |

| Write | Who | Notes |
|-|-|-|
| `PUT /house` | manager | The names of all the `rooms` and `views` |
| `PUT`, `DELETE /windows/:id` | manager | Its room, the views that it's seen in, and its opening's size |
| `POST /events`, and `PUT`, `DELETE /events/:id` | manager | It needs `rooms`, `views` or both. The reply's `late_windows` can't be back for it |
| `PUT`, `DELETE /panels/:id` | joiner | The range of openings that it fits |
| `PUT /workshop` | joiner | At first, `{"capacity": 4, "visit_days": ["monday"], "batch_wait_days": 14}`. A dry window may wait that long to share a trip |
| `PUT`, `DELETE /repairs/:window` | joiner | The estimate for both sashes, until they're collected |
| `POST /repairs/:window/revisions` | joiner | After that, a new `work_days_left` or `drying_days` for `upper`, `lower` or both, and a `reason`. The reply has all the `threats` |
| `POST /visits` | joiner | The windows `returned` today, by name, and those `collected`. The reply has all the `threats` |

Names are 1 to 40 lower-case letters, digits or hyphens. A refusal is a 409 such as `{"error": "not_dry", "message": "library-1 isn't ready until 2027-03-15."}`, and saves nothing. Send an `idempotency-key` header to make a retry safe. NOTES.md has the finer rules and the limits.

## What's proved, and what's only tested

Proved of the planner, for any windows, panels and events that it's given:
- Each window that it books out gets a panel that fits, and no panel is in two windows at once, counting those already away.
- No window is brought back before it's ready, or booked out over an event that needs it.
- A window that's already away is back for every event that a visit on the joiner's usual days could get it back for.

Proved of threats: of the windows that are away, those named for an event are exactly the ones that it needs and that no such visit can bring back in time.

Proved of every route, and checked again at each save:
- Every window that's away has a panel that fits it and that's in no other window.
- A window stays away, and so keeps a panel, until both its sashes are dry.
- From when it leaves until then, a sash's drying time never goes down, and the end of its work is never moved into the past.

Both sashes leave and return together because they share one record.

Only tested:
- What "fits" and "needs" mean, and which weekday a date is. The proofs take those as given.
- Passing the stored rows to the planner and to the search for threats, and turning their answers into replies.
- That the planner books every window that it can, keeps to the workshop's capacity, fills each batch, and doesn't change its mind while it's followed. It doesn't look for the shortest plan.
- That a recorded collection is refused if it would clash with an event or overfill the workshop.
- Who may call what, simultaneous requests, crashes and retries.
- Running at every limit at once (test/largest.py), where a plan takes a second or two.
