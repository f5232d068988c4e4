# Reviews

## 2027-01-09, at 299b247: no bug found

### What I tried, on the built tool
- About 160,000 generated jobs, with explanations, sites, tolerances and `--off`, against a separate
  model in exact fractions. They had level stretches, ties, twins, no friction, and flows from
  0.001 m3/h to millions. The new flows, the jobs' heads, the groups, the tables' jobs, "matches"
  and the refusals all agreed, and nothing panicked. The old flows and triggers were the tool's own.
- Files that are empty, cut short, doubled, piped in, swapped with each other, or not in UTF-8.
  Repeated keys and jobs, nulls, odd numbers, odd names and odd options. A full disk, and a link to
  the program. Each was read rightly or refused with a message.
- Size: 300,000 jobs are audited in 3 s, and a curve of 3 million points is replayed in 0.5 s. The
  slowest was 17 s, for 1,000 stations that each take the old routine to its 100,000 steps.

### For the owner to decide
Each of these follows a rule in NOTES.md or a ticket, but could mislead someone. The worst is first.

1. **A job that the old routine gives up on doesn't protect the exceptions that fit it.** Here
   kx200 is "Made unnecessary" and hot-water is "Unused". Yet the first job is a KX-200 at 90 C that
   was filed at 120 m3/h, and the new solver gives 300. It shows only in the audit's last list, and
   nothing ties it to either exception. Should such a job hold them back?

       [{"name": "level end", "arrangement": "parallel", "celsius": 90, "saved_flow": 120,
         "pumps": [{"model": "KX-200", "curve": [{"flow": 0, "head": 40},
                      {"flow": 100, "head": 30}, {"flow": 200, "head": 30}]},
                   {"curve": [{"flow": 0, "head": 45.05}, {"flow": 300, "head": 20}]}],
         "pipes": {"lift": 25, "loss": 5, "at_flow": 300}},
        {"name": "ok",
         "pumps": [{"model": "KX-200", "curve": [{"flow": 0, "head": 40},
                      {"flow": 100, "head": 35}, {"flow": 150, "head": 20}]}],
         "pipes": {"lift": 10, "loss": 19, "at_flow": 121}}]

2. **A correction of the wrong size can put the blame on the wrong exception.** Audit the example
   jobs with only the entry below, which cuts 5% where he cuts 8%. For Dye works rinse, last-step
   says "differs because of it", and hot-water says "differs without it too (see last-step)". The
   cause is hot-water's correction: at 8%, the job matches. The remarks compare the corrected flow
   with "without it", as a ticket's case requires. Should a corrected job have a remark of its own?

       [{"exception": "hot-water", "why": "x", "when": {"celsius_from": 80}, "cut_flow": 5}]

3. **An exception can be "Explained" by a correction that applies to no job.** Audit the example
   jobs at `--tolerance 11`, with a mill-lane entry that adds 1.8 m at the misspelled site
   `Mill lane`. It's explained, though the job's flow is uncorrected and 10.13% off. Should a
   correction that's never applied be pointed out?
4. **A second `--explained` drops the first file without a word.** With the example's explanations
   and then a file of `[]`, the audit says "Explained (0)". Should that be refused?
5. **With `--site`, the audit doesn't say that its groups are the whole file's.** At Canal Basin,
   five exceptions still need his explanation. Four have no table, and the fifth's one row matches.
   This is the open question in NOTES.md.
6. **At a few liters an hour, `solve` prints too low a head.** Parallel pumps that are level at
   40 m and 38 m, in pipes with a lift of 10 and a loss of 27 at 0.01 m3/h, run at 40 m. It prints
   37.00 m, so the 38 m pump seems to give no flow against a head that it could make.
