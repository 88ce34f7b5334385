# Notes

## Open questions
SPEC.md is a short brief, so these were decided without the owner.
- **May the joiner correct a drying time?** Until the window is collected, yes, since it's only an estimate. After that it can only grow, even if it was mistyped.
- **Should the joiner confirm that drying has begun?** For now, drying is counted from the day that the work is expected to end. If the work overruns, the joiner has to say so.
- **Should an event be refused when a window that's already away can't be back for it?** It's accepted, and the reply names the windows. The manager decides whether to move it.
- **Can a visit that was recorded by mistake be undone?** No, since that would be a way round the drying time.
- **Which time zone is the house in?** Days are counted in UTC.

## Rules that must always hold
1. No sash is booked out without a fitting panel that's free for its whole absence.
2. Both sashes of a window leave together and return together.
3. Drying time is never shortened.
4. No window is booked out over an event that needs its room or a view that it's in.
5. Any delay that threatens an event names the windows responsible.
6. Only the manager books events, only the joiner enters repairs, and nobody else sees either.
7. Nothing that the service has confirmed is lost, or done twice by a retry.
