#!/bin/sh
# Runs the built program, $PROGRAM, on a long recording. It starts in an empty folder.
set -eu
. "$(dirname "$0")/helpers.sh"

# Half an hour of poses at 90 Hz. No number ends in 0, so each should come back exactly as written.
awk 'function number(limit) {
  return sprintf("%s%d.%04d%d", rand() < 0.5 ? "-" : "", rand() * limit, rand() * 9999, 1 + rand() * 8)
}
BEGIN {
  srand(1)
  for (i = 0; i < 162000; i++) print number(3), number(3), number(3), number(80), number(180), number(180)
}' > poses

# There and back, through a pipe, changes nothing. The change of hand is reported both times.
"$PROGRAM" convert RUB:m:yxz:deg FRU:cm:zyx:deg --file poses > converted 2> account
grep -q 'Handedness CHANGES' account
cat converted | "$PROGRAM" convert FRU:cm:zyx:deg RUB:m:yxz:deg --file - > back 2> account
grep -q 'Handedness CHANGES' account
cmp poses back

# A quiet run gives the same rows, and tells only of the change of hand.
"$PROGRAM" convert RUB:m:yxz:deg FRU:cm:zyx:deg --file poses --quiet > quiet 2> account
cmp converted quiet
echo 'Handedness CHANGES.' | cmp - account

# Going by way of another order and unit gives the same angles, once they're rounded as they were.
"$PROGRAM" convert RUB:m:yxz:deg FLU:m:xzy:rad --file poses > reordered 2> account
"$PROGRAM" convert FLU:m:xzy:rad RUB:m:yxz:deg --file reordered > back 2> account
paste -d ' ' poses back | awk '{
  for (i = 1; i <= 6; i++) if (($i - $(i + 6)) ^ 2 > 1e-16) { print "line " NR " differs: " $0; exit 1 }
}'

# The positions alone give away the convention that they were converted to.
paste -d ' ' poses converted | cut -d ' ' -f 1-3,7-9 > pairs
"$PROGRAM" match pairs --tolerance 0 > report
grep -q '^1 convention fits 162,000 samples' report
grep -q 'RUB:m  FRU:cm  -z +x +y  *CHANGES  *0$' report

# Wherever the samples that settle it lie, the 1,008 candidates don't each go through the recording.
match_in_time() {
  timeout 20 "$PROGRAM" match - > report || true
  grep -q "^$1" report || { echo "match was too slow, or wrong, with $2"; exit 1; }
}

{ yes 0 0 0 0 0 0 | head -n 300000; head pairs; } | match_in_time '1 convention fits' 'a late start'
{ cat pairs; echo 9999 9999 9999 0 0 0; } | match_in_time 'No convention fits' 'one glitch'
{ cat pairs; echo 0 0 0 9999 0 0; echo 900 -800 700 1 2 3; echo -700 900 800 3 1 2; } |
  match_in_time 'No convention fits' 'several glitches'

# Nor do those that tie for nearest, whether the second tool is dead or a glitch keeps coming back.
awk '{ print $1, $2, $3, 0, 0, 0 }' pairs | match_in_time 'No .* 1008 tie for nearest:' 'a dead tool'
[ "$(sort -u report | grep -c '^  RUB')" = 1008 ]
awk '{ print NR % 50 ? $0 : "999999 999999 999999 0 0 0" }' pairs |
  match_in_time 'No .* 1008 tie for nearest:' 'a repeated glitch'

# Output that can't be written is neither a success nor a miss. Rows aren't given without their
# account, which may be all that says that the handedness changes.
if [ -w /dev/full ]; then
  expect_lost "$PROGRAM" explain RUB > /dev/full 2> error || complain "lost output went unnoticed"
  echo 1 2 3 4 4 4 | expect_lost "$PROGRAM" match - > /dev/full 2> error ||
    complain "a lost report passed for a miss"
  [ -s error ] || complain "a report was lost with no message"
  echo 1 2 3 | expect_lost "$PROGRAM" convert RUB RUF --file - > rows 2> /dev/full ||
    complain "a lost account went unnoticed"
  [ ! -s rows ] || complain "rows were given without their account"

  # A quiet run needs standard error only if the handedness changes.
  for given in --file=- --position=1,2,3; do
    echo 1 2 3 | expect_lost "$PROGRAM" convert -q RUB FLU $given > /dev/full 2> error ||
      complain "lost quiet output went unnoticed"
    echo 1 2 3 | expect_lost "$PROGRAM" convert -q RUB RUF $given > rows 2> /dev/full ||
      complain "a lost warning went unnoticed"
    [ ! -s rows ] || complain "results were given without their warning"
    echo 1 2 3 | "$PROGRAM" convert -q RUB FLU $given > rows 2> /dev/full ||
      complain "failed with nothing to tell"
  done
fi
