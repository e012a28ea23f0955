#!/bin/sh
# Runs the built program, $PROGRAM, on a long tracking log. It starts in an empty folder.
set -eu
. "$(dirname "$0")/helpers.sh"
export LC_ALL=C

# An hour of three devices at 90 Hz, with a note that isn't UTF-8. The last device is lost in every
# 50th row. No number ends in 0, so each should come back exactly as written.
awk 'function number(limit) {
  return sprintf(",%s%d.%06d%d", rand() < 0.5 ? "-" : "", rand() * limit, rand() * 999999, 1 + rand() * 8)
}
BEGIN {
  srand(1)
  printf "time,hx,hy,hz,qx,qy,qz,qw,lx,ly,lz,yaw,pitch,roll,rx,ry,rz,a,b,c,note\r\n"
  for (i = 0; i < 5000; i++) {
    head = number(3) number(3) number(3) number(1) number(1) number(1) number(1)
    left = number(3) number(3) number(3) number(180) number(80) number(180)
    right = i % 50 ? number(3) number(3) number(3) number(80) number(180) number(180) : ",,,,NaN,NaN,NaN"
    poses[i] = head left right
  }
  for (i = 0; i < 324000; i++) printf "%09.3f%s, \"caf\351, \"\"1\"\"\"\r\n", i / 90, poses[i % 5000]
}' > take

convert() {
  timeout 60 "$PROGRAM" log "$@" position=hx,hy,hz quaternion=qx,qy,qz,qw position=lx,ly,lz \
    attitude=yaw,pitch,roll position=rx,ry,rz rotation=a,b,c
}

# There and back, through a pipe, changes nothing.
convert RUB:m:yxz:deg FRU:cm:zyx:deg take > converted 2> account
grep -q 'Handedness CHANGES' account
grep -q 'quaternion=qx,qy,qz,qw: 324,000 rows converted, 0 lost' account
grep -q 'rotation=a,b,c: 317,520 rows converted, 6,480 lost' account
cat converted | convert FRU:cm:zyx:deg RUB:m:yxz:deg - > back 2> account
cmp take back

# Where lengths and angles are rounded, they're as `convert` gives them, and the rest is untouched.
head -n 10001 take > short
convert RUB:m:yxz:deg FLU:ft:xzy:rad short > converted 2> account
right_hand() { sed 1d "$1" | cut -d , -f 15-20 | grep -v NaN; }
right_hand short | "$PROGRAM" convert RUB:m:yxz:deg FLU:ft:xzy:rad --file - > expected 2> account
right_hand converted | cmp - expected
cut -d , -f 1,8,21- short > expected
cut -d , -f 1,8,21- converted | cmp - expected

# A quiet run gives the same bytes, and nothing else if the handedness stays the same.
convert RUB:m:yxz:deg FLU:ft:xzy:rad short --quiet > quiet 2> account
cmp converted quiet
[ ! -s account ] || complain "a quiet log had an account"

# A log isn't given without its account, and one that can't be written isn't a success.
if [ -w /dev/full ]; then
  expect_lost convert RUB:m:yxz:deg RUF:m:yxz:deg short > rows 2> /dev/full ||
    complain "a lost account went unnoticed"
  [ ! -s rows ] || complain "a log was given without its account"
  expect_lost convert RUB:m:yxz:deg RUF:m:yxz:deg short > /dev/full 2> account ||
    complain "a lost log went unnoticed"
  expect_lost convert -q RUB:m:yxz:deg RUF:m:yxz:deg short > rows 2> /dev/full ||
    complain "a lost warning went unnoticed"
  [ ! -s rows ] || complain "a quiet log was given without its warning"
  expect_lost convert -q RUB:m:yxz:deg FLU:m:yxz:deg short > /dev/full 2> account ||
    complain "a lost quiet log went unnoticed"
fi
