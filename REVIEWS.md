# Reviews

## 2027-01-09, at 299b247: no bug found

### What I tried, on the built tool
- About 160,000 generated jobs, with explanations, sites, tolerances and `--off`, against a separate
  model in exact fractions. They had level stretches, ties, twins, no friction, and flows from
  0.001 m3/h to millions. The new flows, the jobs' heads, the groups, the tables' jobs, "matches"
  and the refusals all agreed, and nothing panicked. The old flows and triggers were the tool's own.
- Files that are empty, cut short, doubled, piped in, swapped with each other, or not in UTF-8.
  Repeated keys and jobs, nulls, odd numbers, odd names and odd options. A full disk, and a link to
  the program. Each was read rightly or refused with a message.
- Size: 300,000 jobs are audited in 3 s, and a curve of 3 million points is replayed in 0.5 s. The
  slowest was 17 s, for 1,000 stations that each take the old routine to its 100,000 steps.

### For the owner to decide
Each of these follows a rule in NOTES.md or a ticket, but could mislead someone. The worst is first.

1. **A job that the old routine gives up on doesn't protect the exceptions that fit it.** Here
   kx200 is "Made unnecessary" and hot-water is "Unused". Yet the first job is a KX-200 at 90 C that
   was filed at 120 m3/h, and the new solver gives 300. It shows only in the audit's last list, and
   nothing ties it to either exception. Should such a job hold them back?

       [{"name": "level end", "arrangement": "parallel", "celsius": 90, "saved_flow": 120,
         "pumps": [{"model": "KX-200", "curve": [{"flow": 0, "head": 40},
                      {"flow": 100, "head": 30}, {"flow": 200, "head": 30}]},
                   {"curve": [{"flow": 0, "head": 45.05}, {"flow": 300, "head": 20}]}],
         "pipes": {"lift": 25, "loss": 5, "at_flow": 300}},
        {"name": "ok",
         "pumps": [{"model": "KX-200", "curve": [{"flow": 0, "head": 40},
                      {"flow": 100, "head": 35}, {"flow": 150, "head": 20}]}],
         "pipes": {"lift": 10, "loss": 19, "at_flow": 121}}]

2. **A correction of the wrong size can put the blame on the wrong exception.** Audit the example
   jobs with only the entry below, which cuts 5% where he cuts 8%. For Dye works rinse, last-step
   says "differs because of it", and hot-water says "differs without it too (see last-step)". The
   cause is hot-water's correction: at 8%, the job matches. The remarks compare the corrected flow
   with "without it", as a ticket's case requires. Should a corrected job have a remark of its own?

       [{"exception": "hot-water", "why": "x", "when": {"celsius_from": 80}, "cut_flow": 5}]

3. **An exception can be "Explained" by a correction that applies to no job.** Audit the example
   jobs at `--tolerance 11`, with a mill-lane entry that adds 1.8 m at the misspelled site
   `Mill lane`. It's explained, though the job's flow is uncorrected and 10.13% off. Should a
   correction that's never applied be pointed out?
4. **A second `--explained` drops the first file without a word.** With the example's explanations
   and then a file of `[]`, the audit says "Explained (0)". Should that be refused?
5. **With `--site`, the audit doesn't say that its groups are the whole file's.** At Canal Basin,
   five exceptions still need his explanation. Four have no table, and the fifth's one row matches.
   This is the open question in NOTES.md.
6. **At a few liters an hour, `solve` prints too low a head.** Parallel pumps that are level at
   40 m and 38 m, in pipes with a lift of 10 and a loss of 27 at 0.01 m3/h, run at 40 m. It prints
   37.00 m, so the 38 m pump seems to give no flow against a head that it could make.

## 2027-01-09, at 1a8400a: no bug found

### What I tried, on the built tool
I looked where the review above didn't, and left the new solver's flows to it and to the proofs.

- The C routine, against a model of it in exact fractions. The model follows the C's rules, so it
  checks the arithmetic and the handing over of jobs, and not the rules themselves.
  - On 60,000 jobs made to avoid ties, the old flows and the triggers all agreed. So did the gaps,
    remarks and columns of their 130,000 audit rows, and the 120,000 heads that `solve` printed. Two
    "without it" flows, both below -280,000 m3/h, were off in the last places.
  - On 120,000 jobs in round numbers, made to hit ties, and half of them with `--off`, about 800
    differed. Those that I looked at were exact ties (case 4), or frictionless jobs that he gives up
    on, where he steps on until the check valve opens. Nothing panicked.
- The C routine's process killed or paused in a run, its folder missing, the jobs' file overwritten
  in a run, closed input and output, an empty environment, 30 runs at once, and the tool piped into
  itself. Each gave the right report, or a message and a failing exit code.
- Sites and names in wide, joined and right-to-left letters, and ones that look like options.

### For the owner to decide
None of these breaks SPEC.md or a ticket, but each could mislead someone. The worst is first. "The
big pump" falls straight from 48 m at no flow to 24 m at 600 m3/h. Each job is alone in its file.

1. **An exception can be "Made unnecessary" by jobs that never test it.** Put the big pump under a
   lift of 50 and a loss of 8 at 300, at Mill Lane, at 90 C, in pipes 70 years old. Nothing flows,
   and so old-pipe, mill-lane and hot-water are all unnecessary, even at `--tolerance 0`. A cap
   hides one too. As a KX-200 at 90 C, with a lift of 28, new pipes and no site, it makes hot-water
   unnecessary once kx200 is given a `max_flow` of 120. The only sign is that "without it" equals
   "old". Should the audit point out an exception that changed no job's flow?
2. **A correction that's too large can retire another exception.** Put the big pump under a lift of
   28 and a loss of 8 at 300, with glycol at 0 C, in pipes 45 years old. Give old-pipe an `add_loss`
   of 75, where he adds 30%. Then old-pipe is "Explained" and cold-glycol is "Made unnecessary",
   though cold-glycol takes his flow from 280 to 255, and nobody has explained it. Someone who tunes
   a correction until the job matches would get this. Should the audit say when an exception is
   unnecessary only through another's correction?
3. **Behind a cap, a parallel pump is shown running that a real valve would shut.** Put the big pump
   beside one that falls from 38 m to 28 m at 200, under a lift of 28 and a loss of 8 at 340. With a
   `max_flow` of 120, `solve` gives the weak pump 14.117 m3/h at 36 m, as the ticket asks. But
   throttled to 120 m3/h, the big pump makes 43.2 m, which the weak one can't. Is the pipes' head
   the right one for the rule about overpowered pumps?
4. **His floats decide ties in round numbers, and that can change a group.** NOTES.md allows this,
   but its example leaves the flow as it was.
   - Take parallel pumps that fall from 5.9 m, to 4.9 m at 100 and to 3 m at 80, at Mill Lane, under
     a lift of 4.1 and a loss of 1 at 50. With his 1.8 m the lift is 5.9, yet dead-head is "Unused",
     and he answers 12.759 for 0. So the right `add_lift` of 1.8 leaves mill-lane unexplained.
   - The big pump triggers end-of-curve under a lift of 3 and a loss of 21 at 600, but not under 4
     and 20. Both cross at just its last point.
   - He gives up on a single pump whose flows and heads are (0, 10), (0.2, 0.4), (10, 0.4) and
     (20, 0), under a lift of 0.4 and no loss. With `--off last-step` he answers 0.3. That's a third
     way to give up, where NOTES.md lists two.
