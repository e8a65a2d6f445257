#!/bin/sh
# Runs the built program, $PROGRAM, on logs that are far larger than one vehicle's would be.
set -eu

expect_line() {
  grep -qxF -- "$1" out || { echo "expected '$1', but the report ends:"; tail out; exit 1; }
}

# A million one-cent costs stop being billed at exactly the cap plus its tolerance.
awk 'BEGIN {
  print "tolerance owner 10%"
  print "2027-01-04 08:00 estimate engine 5000.05"
  print "2027-01-04 08:00 approve owner engine 5000.05"
  for (i = 0; i < 1000000; i++) print "2027-01-04 09:00 work engine 0.01"
}' > long
"$PROGRAM" long > out
expect_line '  owner owes $5,500.05'
expect_line '  the garage carries $4,499.95'

# Each of 2,000 jobs depends on the one before, so withdrawing the first stops the last.
awk 'BEGIN {
  for (i = 1; i <= 2000; i++) {
    print "2027-01-04 08:00 estimate job" i " 10"
    if (i > 1) print "2027-01-04 08:00 depends job" i " on job" (i - 1)
    print "2027-01-04 08:00 approve insurer job" i " 10"
    print "2027-01-04 08:00 parts job" i " 4"
  }
  print "2027-01-05 08:00 withdraw insurer job1"
  print "2027-01-05 09:00 work job2000 6"
}' | "$PROGRAM" > out
expect_line '  job2000 ($10.00 spent of $10.00): STOP, depends on job1, which is stopped'
expect_line '  insurer owes $8,000.00'

# A million one-cent payments, moves and refunds after pickup leave the account square.
awk 'BEGIN {
  print "storage 45 a day"
  print "2027-01-04 08:00 estimate engine 5000"
  print "2027-01-04 08:00 approve owner engine 5000"
  print "2027-01-04 08:00 parts engine 5000"
  print "2027-01-04 08:00 done engine"
  print "2027-01-04 08:00 told owner"
  print "2027-01-06 09:00 collected"
  print "2027-01-06 09:00 paid owner 5090"
  print "2027-01-07 09:00 approve insurer engine 4000"
  for (i = 0; i < 333334; i++) {
    print "2027-01-07 09:00 move engine 0.01 from owner to insurer"
    print "2027-01-07 09:00 paid insurer 0.01"
    print "2027-01-07 09:00 refunded owner 0.01"
  }
}' | "$PROGRAM" --until '9999-12-31 23:59' > out
expect_line '  insurer owes $0.00'
expect_line '    engine: $3,333.34 (cap $4,000.00)'
expect_line '  owner owes $0.00'
expect_line '    storage fee: $90.00 (2 days at $45.00)'
expect_line '    plus refunded: $3,333.34'

# Each of 100,000 small jobs has a cap of its own, which a revision after a withdrawal doesn't renew.
awk 'BEGIN {
  print "small jobs up to 150"
  for (i = 1; i <= 100000; i++) {
    print "2027-01-04 08:00 finding job" i " 38"
    print "2027-01-04 08:00 parts job" i " 38"
    if (i % 2) print "2027-01-04 08:00 withdraw owner job" i
    print "2027-01-04 08:00 revise job" i " 40"
    print "2027-01-04 08:00 work job" i " 2"
  }
}' | "$PROGRAM" > out
expect_line '  owner owes $3,900,000.00'
expect_line '    job99999: $38.00 ($38.00 authorized before the withdrawal)'
expect_line '    job100000: $40.00 (small-job cap $150.00)'
expect_line '  the garage carries $100,000.00'

code=0
echo '2027-01-04 08:00 done tyre' | "$PROGRAM" > out 2>&1 || code=$?
[ "$code" = 1 ]
expect_line "repairs: line 1: there's no estimate for tyre"

# A report that's lost must not look like a success.
if [ -w /dev/full ]; then
  code=0
  "$PROGRAM" < /dev/null > /dev/full 2> out || code=$?
  [ "$code" = 3 ]
fi
