# Notes

## Open questions
- **What does it mean to match a saved job?** It could be the old routine's answer when the job is replayed, or a flow that was saved with the job. The new solver has to match both, where a flow was saved, so neither reading lets an exception go too early.
- **What is the stated tolerance?** The spec gives no figure. It's a percentage of the old answer, 2% unless the user states another, and the report prints it.
- **Does the rule about pressure bind the old routine?** It's taken to bind only the new solver. The old routine is the thing under test: it steps past the crossing, and some of its exceptions exist because it broke this rule.
- **Do parallel pumps' flows have to add up to the total?** Not always, since they can't both do that and stay within their curves. Flows of 33 1/3 and 66 2/3 are shown as 33.333 and 66.666, under a total of 100.000. The rule about pressure is taken to come first. But a pump that's running may be rounded up by 0.001 m3/h, if it can give that much at the head that the pipes need for the rounded total. Never rounding up would be stricter, and the flows would then often miss the total.
- **Should a job trigger an exception that its summary fits, if his code doesn't apply it?** It doesn't, since the C routine is what's being audited. His floats decide exact ties, so series pumps of 1.1 m and 2.2 m under a lift of 3.3 m don't trigger dead-head. A job that he gives up on never reaches end-of-curve, hot-water or kx200. Either can leave an exception called unused, or unnecessary on the strength of other jobs. The alternative is to mend his routine, which changes the old answers.
- **Which head should `solve` print?** It prints what the pipes need at the rounded-down flow, for the job and for each parallel pump. For flows of a few liters an hour, that can be well below the head at the exact crossing, such as 37 m for 40 m. The alternative is to print the exact one, which wouldn't fit the flow beside it.

## Rules that must always hold
1. An exception is called unnecessary only if the new solver matches every saved job that triggers it, within the stated tolerance.
2. Each exception lands in exactly one group.
3. A pump never contributes flow against more pressure than it can produce. Whether a parallel pump is overpowered goes by the head at the exact crossing, before anything is rounded.
4. An exception is called unused only if no saved job triggers it.
5. The new solver's answer is where the pumps' curve meets the pipes' curve, or zero if the pumps can't reach the lift. If they don't meet before a datasheet ends, it says so, and that never counts as a match.
6. An exception that's switched off never fires.

## Other rules
- A job triggers an exception if the old routine applies it when all twelve are switched on, even if it hardly changes the flow. The check valve counts only if it's still shut at the last step.
- A job that doesn't match keeps every exception that it triggers, even one that isn't the cause. The report then points to the others that fired.
- A gap that's exactly the tolerance matches. Only zero matches zero. A job that the old routine gives up on doesn't match. It gives up after 100,000 steps, or if it steps below the level end of a parallel pump's curve.
- The audit also lists any job that triggers nothing and still doesn't match.
- The new solver never extends a curve past its last point. If any pump would run beyond it, by however little, the job has no answer.
- A parallel pump that's overpowered gives no flow, as if it had a check valve. A series pump works against only its own share of the head.
- A job's new flow is found exactly, and rounded down once, to 0.001 m3/h. Heads are printed to the nearest 0.01 m, or the higher of two that are as near. Where the two curves run level together, the answer is the greatest such flow. Parallel pumps on level stretches share the flow in proportion to those stretches' widths.
- Sites and models are compared exactly as they're spelled.
- One bad job refuses the whole file, since leaving it out could make an exception look unused or unnecessary. A job is bad if it has an unknown field, a name with control characters, or a curve with a hump, which could cross the pipes' curve twice.
- Flows have up to 3 decimal places and go up to 10,000,000 m3/h, which also limits the total for parallel pumps. Heads have up to 6 places and go up to 10,000 m, and a lift may be as far below zero. Temperatures have 1 place, from -273 to 1000 C, and ages are whole years up to 1000. The tolerance has up to 2 places, from 0 to 100.
