# Notes

## Open questions
- **What does it mean to match a saved job?** It could be the old routine's answer when the job is replayed, or a flow that was saved with the job. The new solver has to match both, where a flow was saved, so neither reading lets an exception go too early.
- **What is the stated tolerance?** The spec gives no figure. It's a percentage of the old answer, 2% unless the user states another, and the report prints it.
- **Does the rule about pressure bind the old routine?** It's taken to bind only the new solver. The old routine is the thing under test: it steps past the crossing, and some of its exceptions exist because it broke this rule.

## Rules that must always hold
1. An exception is called unnecessary only if the new solver matches every saved job that triggers it, within the stated tolerance.
2. Each exception lands in exactly one group.
3. A pump never contributes flow against more pressure than it can produce.
4. An exception is called unused only if no saved job triggers it.
5. The new solver's answer is where the pumps' curve meets the pipes' curve. If they don't meet, it says so, and that never counts as a match.
6. An exception that's switched off never fires.
