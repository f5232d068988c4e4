# Notes

## Open questions
None.

## Rules that must always hold
README.md defines the terms, under "When an exception may be deleted".

1. Each exception lands in exactly one group.
2. An exception is called unnecessary or explained only if no job holds it back, so the new solver, with any corrections, matches every job in its table within the stated tolerance. One that has a correction is never called unnecessary, and nor is one of the five that changes no job's old flow.
3. An exception is called unused only if no saved job triggers it. One that fits a job that the old routine gave up on still needs his explanation, even if no job triggers it.
4. Whenever an exception still needs his explanation, a row or a line under it says why.
5. `--site` changes only which jobs are shown. It never changes a job's flows, whether it matches, or an exception's group.
6. However a job is corrected, a pump never contributes flow against more pressure than it can produce. Whether a parallel pump is overpowered goes by the head at the exact crossing, before anything is rounded. This binds only the new solver, since the old routine is the thing under test.
7. The new solver's answer is where the pumps' curve meets the corrected pipes' curve, or zero if the pumps can't reach the lift. Only a `cut_flow` or a `max_flow` changes that, and never upward. If a pump would run past its curve's last point, by however little, there's no answer, and that never counts as a match.
8. An exception that's switched off never fires.
9. Explanations never change the old routine's flows or triggers, and `--off` switches off no correction.

## Other rules

### The old routine
- A job triggers what the C routine applies, even if that hardly changes the flow, and nothing else, even if an exception's summary fits it. The check valve counts only if it's still shut at the last step. A job that he gives up on never triggers end-of-curve, hot-water or kx200.
- His floats decide exact ties, so series pumps of 1.1 m and 2.2 m under a lift of 3.3 m don't trigger dead-head.
- It gives up after 100,000 steps, if it steps below the level end of a parallel pump's curve, or if last-step meets an exact tie on a level stretch.

### The new solver
- Where the two curves run level together, the answer is the greatest such flow. Parallel pumps on level stretches share the flow in proportion to those stretches' widths.
- A series pump works against only its own share of the head.
- Parallel flows of 33 1/3 and 66 2/3 are shown as 33.333 and 66.666, under a total of 100.000. A pump that's running may be rounded up by 0.001 m3/h, if it can give that much at the head that the pipes need for the rounded total.
- `solve` prints the head that the pipes need at the crossing's rounded-down flow, for the job and for each parallel pump. For flows of a few liters an hour, that can be well below the head at the exact crossing, such as 37 m for 40 m. Heads are printed to the nearest 0.01 m, or the higher of two that are as near.

### Corrections
- A correction counts even if it changes nothing, such as a cut of 0%. Every `max_flow` that's below the flow after the cuts applies, though only the least sets the answer. A job with no answer is still corrected by a `cut_flow` whose conditions hold. `solve` names what a job is corrected for.
- An exception has a correction even if that applies to no job.
- The order of the entries changes nothing but the order of the `why` lines. Only the final lift and loss have to be within a job's limits.
- Behind a cut or a cap, the pumps' shrunken flows are rounded down, and none is rounded up to make the total.

### The audit
- The tolerance has up to 2 places, from 0 to 100, and the report prints it. It's a percentage of the flow that the new one is compared with, whether that's old, saved or "without it". A gap that's exactly the tolerance is within it, only zero matches zero, and a missing flow is never within it.
- A missing "without it" flow counts as a change from "old".
- A job that doesn't match holds back every exception that it triggers, even one that isn't the cause. Its remark then points to the others that fired.
- If a job's new flow misses the old one, a table that it's corrected for says `differs despite its correction`, and then `(see NAMES)` for any others that it triggers. In other tables, a corrected job's `differs because of it` goes on `, or the correction for NAMES`, and names all that it's corrected for. The remarks for a missing flow, or for a correction that the job doesn't trigger, come ahead of both.
- The remark `corrected for NAMES, which it doesn't trigger` names only the exceptions that the job doesn't trigger.
- A `held back` line comes after the `why` lines, before any table. Only an exception that still needs his explanation has one, so an unused one never does.
- The report ends with any jobs that trigger nothing and still don't match.
- A table or a list that has no rows to show isn't printed, and nor are its titles.

### Options and refusals
- If `--explained` or `--site` is given twice, only the last counts, even if the first would be refused.
- An empty `--site` is refused, so a job with no site can't be picked out.
- A job or an entry is bad if it has an unknown field or a name with control characters, and an entry is bad if it has a `null`. Skipping a job could make an exception look unused, and dropping a condition would correct more jobs than he meant.
- A bad job, a bad entry or a correction that's beyond the limits refuses the run whatever the site, and is reported ahead of a site that no job is at.
