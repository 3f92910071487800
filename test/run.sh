#!/bin/sh
# Runs the built program, $PROGRAM, on the example, with the real clock, time zones and a full disk.
set -eu
examples=$(dirname "$0")/../examples

"$PROGRAM" --today 2027-01-06 "$examples/family.json" > out
diff "$examples/family.txt" out

# These zones are 26 hours apart, so they never have the same date.
for zone in EAST-14 WEST+12; do
  before=$(TZ=$zone date +%F)
  TZ=$zone "$PROGRAM" "$examples/family.json" > out
  after=$(TZ=$zone date +%F)
  head -n 1 out | grep -q -e "$before" -e "$after"
done

cat > least.json <<'END'
{"plan_year": {"starts": "2026-07-01", "ends": "2027-06-30"},
 "original_plan": [{"name": "Therapy", "limit": 300, "services": ["speech"]}],
 "revised_plan": [{"name": "Therapy", "limit": 300, "services": ["speech"]}]}
END
status=0
"$PROGRAM" --today 2027-01-06 least.json > /dev/full 2> error || status=$?
test "$status" = 3
grep -q "the output is incomplete" error
