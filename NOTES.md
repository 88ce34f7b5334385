# Notes

## Open questions
- If a late return is dated before a change of that window's panel, when were its panels free? For now the return is accepted, and every panel that the window had is free from the return's date. Holding them until the change would stop the joiner from entering the visit that handed one on.

## Rules that must always hold
1. No sash is booked out without a fitting panel that's free for its whole absence. Every window that's away has a fitting panel, and no panel is recorded in two windows on one night.
2. Both sashes of a window leave together and return together.
3. Drying time is never shortened.
4. No window is planned, or collected with today's date, over an event that needs its room or a view that it's in, or into a full workshop.
5. Any delay that threatens an event names the windows responsible, in the plan and in the reply to the write that caused it.
6. Only the manager books events, only the joiner enters repairs, and nobody else sees either.
7. Nothing that the service has confirmed is lost, or done twice by a retry within a day.
8. A dry window never waits for a shared trip on which an event would stop a window that could otherwise have gone now.
9. A sash with no drying time is never given more work unless the joiner says how long it must dry.
10. A window only leaves a view when the manager sends its views without that one.
11. No visit is planned, and no window is collected with today's date, on a closed day.
12. A day when the workshop is closed never counts as work, and no change to the calendar costs a sash any of its work or drying.
13. An event only loses a room or a view when the manager sends that list without it.
14. A collection that's entered late gives its window the dates that it would have had if it had been entered on the day, with the same estimate.
15. A visit with today's date, or with none, gets the same answer as it did before visits could be entered late.
16. A collection that's dated before today is never refused for an event, a closed day or a full workshop.
17. A sash whose drying time is raised is never dry on that day.

## Other rules
- A day is closed if a closure of the workshop or of the house covers it. A visiting day is a usual or an extra day that isn't closed.
- Work is counted in days when the workshop is open, starting with the day of the collection or revision. It ends on the day after the last of them, or on the starting day if there are none. Closing the house doesn't stop it, and an estimate's `days_needed` ignores closures.
- Adding or removing a workshop closure leaves each sash that's away with the working days that it had left, counting today. One whose work ends today or earlier isn't touched, and days already lost stay lost.
- Closures may overlap, and each spans 366 days at most. One can begin today even if a window's collection has been entered today, and that collection stands. Those that begin on the same day are listed in the order that they were entered.
- An extra visit that a closure covers stays listed, and counts again once its day is reopened. Until then, offering it again gets `closed`.
- If today is closed, a visit with today's date that collects anything gets `closed`, before any other 409. One that only returns windows is accepted.
- A day that was closed when it ended stays closed, even if its closure is removed later. The exception is a closure that the service had dropped before it took late visits, which only matters for the first week.
- Each sash is worked out separately. A window is ready when its slower sash is dry, and never on the day that it left. Sashes are worked on side by side, so the workshop's load doesn't lengthen an estimate.
- A drying time can be corrected until the window's collection is entered. After that it can only grow, even if it was mistyped.
- Drying is counted in dates, from the day that the work is expected to end. It's up to the joiner to report an overrun, and to add a day if the hours matter.
- A revision's `work_days_left` counts from today, and the sash's drying starts again in full after it, even if it's 0.
- If either sash's revision is refused, neither is saved. If both break a drying rule, the refusal is the upper's.
- A window isn't whole on the day that it leaves or the day that it returns, so it has to be back the day before an event. Its panel can go to another window on the visit that returns it.
- Windows are taken in the order that their estimates were first entered. One that can't go yet is passed over, and keeps its place.
- Of the free panels that fit, the one that fits the fewest sizes is used first, unless another way of sharing them lets more of the batch go.
- A dry window waits for a later one's trip only if that's within `batch_wait_days` of its being ready, and no event needs it meanwhile. A planned visit returns every window that's dry, unless it's today's and a visit has already been recorded for today.
- In rule 8, the shared trip is the next one on which another window is due back, and the windows that count are those that would be collected if the dry ones went back now. The question is asked afresh on each visiting day. A window can still lose its gap to one ahead of it in the queue, which takes its panel or its place on that trip.
- The plan is worked out afresh for each request, so a new event, estimate or revision can move any collection that hasn't happened. A visit that isn't recorded moves to the next visiting day, and an overdue window keeps its panel.
- A visit belongs to its `date`, which is today or one of the seven days before. A null isn't a date. It needn't be a visiting day, and the visit may differ from the plan if it breaks no rule.
- A late return needs the window to have been ready on that date, by its latest revision.
- A late collection has to fit in with the visits that are already recorded. From its date on, the window has to have been in place (or it gets `window_away`) and the panel free (`panel_in_use`). So late visits are best entered oldest first.
- An event that's over is never named as a threat, even if a late collection shows that a window missed it.
- A panel that a window had for only part of a day still can't go to a collection that's dated before that day.
- A late visit is judged by the estimates, windows and panels as they stand when it's entered.
- A recorded visit can't be undone.
- Days are counted in UTC, wherever the house is.
- An event that an away window will miss is accepted, and the reply names the window.
- Nothing is sent to the manager about a threat. They learn of rot or a missed visit from the plan or the events.
- A threat's `earliest_return` is the first visiting day on which the window is ready. `extra_visit_would_help` means that a trip on some other day, which isn't closed, would get that window back in time. The event may have other late windows.
- A retry is known by its `idempotency-key`, for a day. Without one, or later than that, it counts as a new request. If the first reply was over about 1 MB, a retry gets 409 `already_done`, which means that the write was saved.
- A collection that's refused for an event names the one that starts soonest.
- Events may overlap each other. One that's over can't be booked, and is no longer listed.
- Removing a window removes its estimate. A window that's away, a panel that's in use, and a room or view that a window or a coming event uses can't be removed.
- A workshop that's overfull, from a lower capacity or a late collection, doesn't send anything back early. It only holds up collections.
- Collections are planned up to ten years ahead. A window that would go later is unplanned, with `no_free_dates`.
- The limits are 300 rooms, 20 views, 1,000 windows, 50 panels, 1,000 coming events, 200 coming closures of both kinds together, 200 coming extra visits, openings of 10 m, and 365 days of work and 120 of drying in each estimate or revision.
