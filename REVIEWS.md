# Reviews

## 2027-01-09, of commit 574fa21

One bug was found. The cases use TICKET.md's house, and start on Monday 1 March 2027. library-1 has the estimate 7 + 7, and the party needs the lawn on 17 March.

### Bug: a change to the calendar gets a late collection refused, and then no threat is named

Input:
1. The party is booked. On 1 March the joiner takes library-1 with panel a. It's due back on 15 March.
2. On 2 March: `POST /workshop/closures` with `{"title": "x", "first_day": "2027-03-03", "last_day": "2027-03-03"}`.
3. Then `POST /visits` with `{"date": "2027-03-01", "collected": [{"window": "library-1", "panel": "a"}]}`.

The right answer is 201, with library-1 named as a threat to the party. Its `left_on` is then 1 March, its `ready_on` 16 March and its `earliest_return` 22 March. Those are the dates that the program gives if the visit is entered on the day. The collection broke no rule when it was made, and the delay came afterward. NOTES.md's rule 14 promises the same dates, and SPEC.md says that any delay that threatens an event names the windows. NOTES.md refuses a late collection for events "until the window was due back", which was 15 March, and its list of what's judged as it stands at entry doesn't have the calendar.

The program gave 409 `needed_for_event`, as it does without a `date`, so the sashes that are on the bench can't be recorded. The closure's reply, `GET /plan` and `GET /events` all show the party as safe. Panel a counts as free: with study-1 waiting, the plan gives it that panel on 8 March, and that visit gets 201.

Step 3 also gets that 409 if step 2 is the manager closing the house on 15 March, which the joiner can't undo. Withdrawing the extra visit on which a window was due back does the same. To see it on the real clock, make yesterday's weekday the only visiting day, date the visit yesterday, close the workshop tomorrow, and hold the party in 15 days.

### For the owner to decide

NOTES.md or README.md allows each of these. Each was tried, and could hurt a user.

1. **Should other changes since its day refuse a late collection?** library-1 leaves on 1 March. On 2 March, before that's entered, the manager books the lawn for 10 March, and is told that no window is late. The collection then gets `needed_for_event`, and the plan shows no threat, as in the bug. Entered on the day, it would have stood, and been named. It's also refused if visits have been moved to Fridays, or if a lowered capacity leaves no room.
2. **Should a closure that was entered after the visit, on the same day, refuse it?** The joiner collects on the morning of 1 March, and the manager then closes the house from that day. On 2 March the collection gets `closed`, even once the closure is removed. It can only be entered under a false date.
3. **Should a visit's date be correctable?** On 8 March, a window with 0 + 7 is collected, and the date is mistyped as 1 March. The plan returns it that same day, and the return gets 201, with no drying at all. The visit can't be undone, though a revision can restart the drying if the joiner notices.
4. **Should a forgotten visit be enterable after a later one?** library-1 went out on 1 March with panel a, and came back, and neither was entered. Once study-1 is recorded with that panel on 5 March, library-1's collection gets `panel_in_use`. The repaired window stays in the queue until its estimate is withdrawn.
5. **Should a window that missed an event be named afterward?** This is the open question in NOTES.md. A window with 1 + 1 left on 1 March, was due back on an extra visit on the 3rd, and came back on the 6th. If both are entered on the 7th, they get 201, and nothing mentions the event that it missed on the 5th.
6. **In the first week after the upgrade, closed days can count as work.** The old build had dropped a workshop closure of 2 to 3 March. A collection dated 1 March then got `ready_on` 15 March and not the 17th, which takes two days off its drying.

### Tried, with no fault found

All of it ran on the built program, with its clock shifted from outside where days had to pass.
- 180 random histories of 260 steps, against a separate model of NOTES.md's rules. They mixed late batches in any order, closures, extra visits, revisions, events, changed settings, planned visits and kills. Acceptance, dates, threats and the order of visits all agreed, and the plan didn't move while it was followed.
- Malformed and extreme dates, nulls, repeated and misspelled fields, odd titles, and an event from year 1 to 9999.
- A stranger, the wrong role, retries across a kill, and 12 callers at once with one key or after one panel.
- Paging through 288 visits that were entered out of order, and test/largest.py, where the slowest plan took 1.2 s.
- A store from before late visits, with several days of visits. Late collections were checked against them correctly.
- The store's log cut in half. The server starts with the first half, and the library only logs a torn write.

## 2027-01-09, a second review, of commit 8ff2fda

No new bug was found. The one above is still there. This review looked mainly at the planner, the routes other than late visits, and the store.

### For the owner to decide

NOTES.md or README.md allows each of these. Each was tried, and could hurt a user. They use TICKET.md's house, with a saloon-1 like study-1. They ran on the real clock, with today as the visiting day, and are written as if that were Monday 1 March.

1. **Should entering half of a visit end the day?** library-1 is dry, saloon-1 is waiting with 7 + 7, and the saloon is booked from 17 March to 30 September. The plan swaps them today. The joiner enters the return by itself, and the plan moves saloon-1 to 4 October, though collecting it today still gets 201. Likewise, if two windows are dry and one's return is entered, the other is named as a threat to tomorrow's event. It has `extra_visit_would_help`, but offering today doesn't clear it.
2. **Should a longer drying time count from a day that has passed?** library-1 left on 22 February with 1 + 2. On 1 March the joiner sends `{"lower": {"drying_days": 5}, "reason": "Repainted today"}`. That gets 200 with `ready_on` 28 February, and returning it at once gets 201. A new coat needs `"work_days_left": 0` too, which README.md doesn't tell the joiner.
3. **Should an away window's panel be changeable?** library-1 gets panel a, but b is entered by mistake. The plan then gives a to study-1, so the joiner is sent for a panel that's in another opening. No route corrects the panel, or records swapping a broken one, until the window is back. Visits can't be undone so as to protect the drying, which this wouldn't touch.
4. **Should a dry window wait when the next one would lose its place on the shared trip?** Add a hall with two such windows. The queue is library-1 (3 + 4), study-1 (14 + 7), and then hall-1, hall-2 and saloon-1 (7 + 7 each). The hall is booked on 10 March, and the saloon from 6 April to 30 September. library-1 waits until 22 March, the hall's windows take both panels, and saloon-1 goes on 4 October. With `batch_wait_days` 0 it goes on 8 March, no other window is later, and there are four trips and not five.
5. **Should a window's last gap come before the order of the queue?** The capacity is 1, library-1 and then saloon-1 have 7 + 7, and the saloon is booked from 17 March to 30 September. saloon-1 goes on 4 October, with the workshop empty from 15 March. The other order would finish both in March, and the plan gives no hint of that.

### Tried, with no fault found

All of it ran on the built program.
- The plans of 1,500 random houses, against a separate planner written for NOTES.md's rules that tries every way of sharing the panels. They had mixed sizes, closures, extra visits, windows already away and events around the ten-year limit. All 14,037 visits agreed, as did the queue and the reasons for unplanned windows. Rule 8 decided 98 of those visits.
- A closure and a revision with 50 windows away, 1,000 threatened events and 200 closures, all at once. Each took about 0.1 s, or under 0.5 s while 12 plans were being read.
- A collection at the same moment as removing its window or panel, resizing the window, or booking an event that needs it.
- Empty, malformed and shared tokens, one name in both roles, odd paths and cursors, a room and a view with one name, a window or panel twice in a visit, and README.md's examples.
- A second server on the same data, and a flipped bit at 101 places in the store. The server either refused to start or gave the same answers. Data reached through a link was read correctly.
- The data's folder replaced or removed while in use, and a file that couldn't grow. Writes that couldn't be saved got 503 or 507.
- A kill after 12,000 writes, and a store from the first release (387bad7). Both gave the same answers afterward. That release refuses to open today's store.
