# Notes

## Open questions
None.

## Rules that must always hold
1. An exception is called unnecessary only if the new solver, with any corrections, matches every saved job that triggers it, within the stated tolerance. One that has a correction is never called unnecessary.
2. Each exception lands in exactly one group.
3. However a job is corrected, a pump never contributes flow against more pressure than it can produce. Whether a parallel pump is overpowered goes by the head at the exact crossing, before anything is rounded. This binds only the new solver, since the old routine is the thing under test.
4. An exception is called unused only if no saved job triggers it.
5. The new solver's answer is where the pumps' curve meets the corrected pipes' curve, or zero if the pumps can't reach the lift. Only a `cut_flow` or a `max_flow` changes that, and never upward. If the curves don't meet before a datasheet ends, it says so, and that never counts as a match.
6. An exception that's switched off never fires.
7. An exception is called explained only if the corrected solver matches every job that triggers it or is corrected for it. A job that's corrected for an exception that it doesn't trigger never matches.
8. Explanations never change the old routine's flows or triggers, and `--off` switches off no correction.
9. Without `--explained`, nothing is corrected, and the audit has only three groups.
10. A job's flows, and whether it matches, are the same with `--site` as without it. So is each exception's group, which goes by the jobs at every site.
11. Without `--site`, every job is covered.
12. One of the five is called unnecessary only if switching it off changes some job's old flow, and no job holds it back. A job holds an exception back if its remark in that table is anything but plain `matches`. "The five" are old-pipe, cold-glycol, mill-lane, hot-water and kx200, for which the new solver has nothing of its own.
13. If the old routine gives up on a job, at any site, that job is in hot-water's table if it's water at 80 C or more, in kx200's if any pump is a KX-200, and in end-of-curve's if it has no new flow. That exception still needs his explanation, even if no job triggers it.
14. Whenever an exception still needs his explanation, a row or a line under it says why, with or without `--site`.

## Other rules
- To match a job, the new solver has to match the old routine's answer, and the saved flow too if there is one. The tolerance is a percentage of each. It's 2% unless the user states another, and the report prints it.
- A job triggers only what the C routine applies, even if an exception's summary fits it. His floats decide exact ties, so series pumps of 1.1 m and 2.2 m under a lift of 3.3 m don't trigger dead-head. A job that he gives up on never triggers end-of-curve, hot-water or kx200, even when rule 13 puts it in their tables.
- Parallel pumps' flows needn't add up to the total. Flows of 33 1/3 and 66 2/3 are shown as 33.333 and 66.666, under a total of 100.000. A pump that's running may be rounded up by 0.001 m3/h, if it can give that much at the head that the pipes need for the rounded total.
- `solve` prints the head that the pipes need at the crossing's rounded-down flow, for the job and for each parallel pump. For flows of a few liters an hour, that can be well below the head at the exact crossing, such as 37 m for 40 m.
- A job triggers an exception if the old routine applies it when all twelve are switched on, even if it hardly changes the flow. The check valve counts only if it's still shut at the last step.
- A job that doesn't match keeps every exception that it triggers, even one that isn't the cause. The report then points to the others that fired.
- A gap that's exactly the tolerance matches. Only zero matches zero. A job that the old routine gives up on doesn't match. It gives up after 100,000 steps, if it steps below the level end of a parallel pump's curve, or if last-step meets an exact tie on a level stretch.
- The audit also lists any job that triggers nothing and still doesn't match.
- The new solver never extends a curve past its last point. If any pump would run beyond it, by however little, the job has no answer.
- A parallel pump that's overpowered gives no flow, as if it had a check valve. A series pump works against only its own share of the head.
- A job's crossing is found exactly, and rounded down once, to 0.001 m3/h, before any cut. Heads are printed to the nearest 0.01 m, or the higher of two that are as near. Where the two curves run level together, the answer is the greatest such flow. Parallel pumps on level stretches share the flow in proportion to those stretches' widths.
- Sites and models are compared exactly as they're spelled.
- One bad job refuses the whole file, since leaving it out could make an exception look unused or unnecessary. A job is bad if it has an unknown field, a name with control characters, or a curve with a hump, which could cross the pipes' curve twice.
- Flows have up to 3 decimal places and go up to 10,000,000 m3/h, which also limits the total for parallel pumps. Heads have up to 6 places and go up to 10,000 m, and a lift may be as far below zero. Temperatures have 1 place, from -273 to 1000 C, and ages are whole years up to 1000. The tolerance has up to 2 places, from 0 to 100.
- A job is corrected for an exception if one of that exception's corrections applies to it, even one that changes nothing, such as a cut of 0%. Every `max_flow` that's below the flow after the cuts applies, though only the least sets the answer.
- A job with no answer is corrected by a `cut_flow` whose conditions hold. It's then in that exception's table, and keeps it from being called explained.
- The order of the entries changes nothing but the order of the `why` lines. Only the final lift and loss have to be within a job's limits, and an `add_lift` may be negative.
- Behind a cut or a cap, each pump's flow is the one that would have been printed without it, shrunk in the job's ratio and rounded down. None is rounded up to make the total.
- But for rule 13, an exception that no job triggers stays unused. A used one whose table for the whole file has a job that holds it back still needs his explanation. Any other is explained if it has a correction, even one that applies to no job, and even if no job tests it.
- A job tests one of the five if "without it" differs from "old" at all, even within the tolerance, or is missing. The line `held back, since no job's flow changes without it` is only for one that would otherwise be unnecessary.
- In the table of one of the five that has no correction, a matching job that's corrected for another exception says `matches only through another's correction`, unless its new flow is within the tolerance of "without it". That tolerance is a share of "without it", and a missing flow is never within it.
- If a job's new flow misses the old one, a table that it's corrected for says `differs despite its correction`, and then `(see NAMES)` for any others that it triggers. In other tables, a corrected job's `differs because of it` goes on `, or the correction for NAMES`, and names all that it's corrected for. The remarks for a missing flow, or for a correction that the job doesn't trigger, come ahead of both.
- The remark `corrected for NAMES, which it doesn't trigger` names only the exceptions that the job doesn't trigger.
- One bad entry refuses the whole run. A `null` is bad, since a condition that was dropped would correct more jobs than he meant.
- If `--explained` is given twice, only the last file is read.
- `--site` leaves the other sites' jobs out of what's printed. A table or a list that has no rows left isn't printed, and nor are its titles. If the option is given twice, only the last counts, even if the first is empty.
- A `held back` line comes after the `why` lines, before any table. `held back by a job outside this site` is only for an exception that still needs his explanation, so an unused one never has it.
- A run is refused if its site is empty, or no job is at it. A job with no site can't be picked out.
- A bad job, a bad entry or a correction that's beyond the limits refuses the run whatever the site, and is reported ahead of a site that no job is at.
