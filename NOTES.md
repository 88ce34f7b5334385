# Notes

There are no open questions about the spec.

## Rules that must always hold
1. No sash is booked out without a fitting panel that's free for its whole absence. Every window that's away has a fitting panel, and no panel is recorded in two windows on one night.
2. Both sashes of a window leave together and return together.
3. Drying time is never shortened, and a sash whose drying time is raised is never dry on that day.
4. A sash with no drying time is never given more work unless the joiner says how long it must dry.
5. A day when the workshop is closed never counts as work, and no change to the calendar costs a sash any of its work or drying.
6. No visit is planned on a closed day. No window is planned, or collected with today's date, on a closed day, into a full workshop, or over an event that needs its room or a view that it's in. A collection that's dated before today is never refused for any of those three.
7. A collection that's entered late gives its window the dates that it would have had if it had been entered on the day, with the same estimate.
8. A dry window never waits for a shared trip on which an event would stop a window that could otherwise have gone now.
9. Any delay that threatens an event names the windows responsible, in the plan and in the reply to the write that caused it.
10. A window only leaves a view, and an event only loses a room or a view, when the manager sends that list without it.
11. Only the manager books events, only the joiner enters repairs, and nobody else sees either.
12. Nothing that the service has confirmed is lost, or done twice by a retry within a day.

## Other rules

### Work and drying
- Work is counted from the day of the collection or revision, including that day. It ends on the day after the last of its open days, or on the starting day if there are none. An estimate's `days_needed` ignores closures.
- Each sash is worked out separately. A window is ready when its slower sash is dry, and never on the day that it left. Sashes are worked on side by side, so the workshop's load doesn't lengthen an estimate.
- If either sash's revision is refused, neither is saved. If both break a drying rule, the refusal is the upper's.

### The calendar
- Adding or removing a workshop closure leaves each sash that's away with the working days that it had left, counting today. One whose work ends today or earlier isn't touched.
- A day that was closed when it ended stays closed, even if its closure is removed later. The exception is a closure that was dropped by a build from before late visits. In the first week after that upgrade, a late collection may count its days as work, and so get less drying.
- Closures may overlap. One can begin today even if a window's collection has been entered today, and that collection stands. Those that begin on the same day are listed in the order that they were entered.
- An extra visit that a closure covers stays listed, and counts again once its day is reopened.

### Recorded visits
- If today is closed, a visit with today's date that collects anything gets `closed`, before any other 409. One that only returns windows is accepted.
- A visit's `date` can't be null, and needn't be a visiting day.
- A collection that's refused for an event names the one that starts soonest.
- A late visit is judged by the estimates, windows and panels as they stand when it's entered. A late return needs the window to have been ready on that date, by its latest revision.
- A late return frees every panel that the window had from the return's date, even if that's before a change of panel.
- A panel that a window had for only part of a day still can't go to a collection that's dated before that day.

### The plan
- A window isn't whole on the day that it leaves or the day that it returns, so it has to be back the day before an event. Its panel can go to another window on the visit that returns it.
- Of the free panels that fit, the one that fits the fewest sizes is used first, unless another way of sharing them lets more of the batch go.
- A dry window waits for a later one's trip only if that's within `batch_wait_days` of its being ready, and no event needs it meanwhile. A planned visit returns every window that's dry, unless it's today's and a visit has already been recorded for today.
- In rule 8, the shared trip is the next one on which another window is due back, and the windows that count are those that would be collected if the dry ones went back now. The question is asked afresh on each visiting day.
- An overdue window keeps its panel until its return is recorded.
- A workshop that's overfull, from a lower capacity or a late collection, doesn't send anything back early. It only holds up collections.

### Events and the house
- Events may overlap each other. One that's over can't be booked, and is no longer listed. It's never named as a threat, even if a late visit shows that a window missed it.
- Removing a window removes its estimate. A window that's away, a panel that's in use, and a room or view that a window or a coming event uses can't be removed.

### Retries
- Without an `idempotency-key`, or more than a day later, a retry counts as a new request. If the first reply was over about 1 MB, a retry gets 409 `already_done`, which means that the write was saved.
