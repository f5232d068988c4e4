#!/bin/sh
# Runs the built program, $PROGRAM, on thirty years of jobs, on two enormous stations, and on
# an enormous file of explanations.
set -e

# The jobs are single, parallel and series by turns, and are at seven sites.
awk 'function pump(head, flow) {
  return sprintf("{\"curve\": [{\"flow\": 0, \"head\": %d}, {\"flow\": %d, \"head\": %d}, " \
    "{\"flow\": %d, \"head\": 0}]}", head, flow, head - 3, 2 * flow)
}
BEGIN {
  split("single parallel series", arrangements)
  print "["
  for (i = 0; i < 30000; i++) {
    pumps = pump(20 + i % 31, 10 + i % 701)
    if (i % 3) pumps = pumps ", " pump(20 + i % 37, 10 + i % 709)
    printf "%s{\"name\": \"job %d\", \"arrangement\": \"%s\", \"celsius\": %d, \"pumps\": [%s], " \
      "\"pipes\": {\"lift\": %d, \"loss\": %d, \"at_flow\": 300, \"age_years\": %d}, " \
      "\"site\": \"site %d\"}\n", \
      i ? "," : "", i, arrangements[i % 3 + 1], i % 83, pumps, i % 41, i % 23, i % 29, i % 7
  }
  print "]"
}' > many.json

"$PROGRAM" audit many.json > out
grep -q '^Replayed 30,000 saved jobs' out
test "$(grep -c '^[a-z0-9-]*: ' out)" = 12
test "$("$PROGRAM" solve many.json | grep -c '^job ')" = 30000

# One site's report has the same headings and exceptions as the whole file's.
"$PROGRAM" audit many.json --site 'site 3' > part
grep -q '^Showing 4,286 of 30,000 saved jobs, at site 3,' part
test "$(grep '^[=a-z]' part)" = "$(grep '^[=a-z]' out)"
test "$("$PROGRAM" solve many.json --site 'site 3' | grep -c '^job ')" = 4286
test "$("$PROGRAM" replay many.json --site 'site 3' | grep -c '^job [0-9]')" = 4286

cp "$(dirname "$0")/../examples/explained.json" .
"$PROGRAM" audit many.json --explained explained.json > out
test "$(grep -c '^[a-z0-9-]*: ' out)" = 12

# Three jobs in each 83 are at 80 C or more.
"$PROGRAM" solve many.json --explained explained.json > out
test "$(grep -c '^  corrected for .*hot-water$' out)" = 1083

# A thousand pumps with a thousand points each, which add up to the largest flow that's allowed.
# Each falls in a straight line from 10,000 m to nothing, so half their flow is at half the head.
awk 'BEGIN {
  printf "[{\"name\": \"huge\", \"arrangement\": \"parallel\", \"pumps\": ["
  for (i = 0; i < 1000; i++) {
    printf "%s{\"curve\": [{\"flow\": 0, \"head\": 10000}", i ? "," : ""
    for (p = 1; p <= 1000; p++) printf ",{\"flow\": %d, \"head\": %d}", 10 * p, 10000 - 10 * p
    print "]}"
  }
  print "], \"pipes\": {\"lift\": 0, \"loss\": 5000, \"at_flow\": 5000000}}]"
}' > huge.json

"$PROGRAM" solve huge.json > out
test "$(head -n 1 out)" = 'huge: 5000000.000 m3/h at 5000.00 m'
"$PROGRAM" replay huge.json | grep -q '^huge  *-  5000000.000  5000000.000  twin-pumps$'

# 60,000 pumps with different slopes, whose flows have to be added exactly to settle the answer.
# At 1 m below their top, each pair gives 1/k and (k - 1)/k m3/h, and so the total is 30,000.
awk 'function pump(flow, drop) {
  return sprintf("{\"curve\": [{\"flow\": 0, \"head\": 10000}, {\"flow\": %d, \"head\": %d}]}", \
    flow, 10000 - drop)
}
BEGIN {
  printf "[{\"name\": \"wide\", \"arrangement\": \"parallel\", \"pumps\": ["
  for (i = 0; i < 30000; i++) {
    k = 2 + i % 499
    printf "%s%s,%s\n", i ? "," : "", pump(1, k), pump(k - 1, k)
  }
  print "], \"pipes\": {\"lift\": 9998, \"loss\": 1, \"at_flow\": 30000}}]"
}' > wide.json

"$PROGRAM" solve wide.json > out
test "$(head -n 1 out)" = 'wide: 30000.000 m3/h at 9999.00 m'

# Each of them is then held to a third of its flow.
echo '[{"exception": "kx200", "why": "A test.", "max_flow": 10000}]' > cap.json
"$PROGRAM" solve wide.json --explained cap.json > out
test "$(head -n 1 out)" = 'wide: 10000.000 m3/h at 9999.00 m'

# 10,000 losses and 10,000 cuts of 0.01%, which are each rounded only once. The loss of 10 m becomes
# 27.181460 m, so the curves cross at 200 m3/h, and 36.78610...% of that is left.
awk 'BEGIN {
  print "["
  for (i = 0; i < 20000; i++) {
    printf "%s{\"exception\": \"old-pipe\", \"why\": \"Reason %d.\", \"%s\": 0.01}\n", \
      i ? "," : "", i, i % 2 ? "add_loss" : "cut_flow"
  }
  print "]"
}' > reasons.json

echo '[{"name": "one", "pumps": [{"curve": [{"flow": 0, "head": 50}, {"flow": 500, "head": 0}]}],
  "pipes": {"lift": 2.81854, "loss": 10, "at_flow": 200}}]' > one.json
"$PROGRAM" solve one.json --explained reasons.json > out
test "$(head -n 1 out)" = 'one: 73.572 m3/h at 30.00 m'
test "$("$PROGRAM" audit one.json --explained reasons.json | grep -c '^  why: ')" = 20000
