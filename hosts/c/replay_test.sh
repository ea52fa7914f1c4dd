#!/bin/sh
# Tests the replay program whose path it's given. Its helpers are in replay_helpers.sh.
set -eu

replay=$1
here=$(dirname "$0")
scratch=$(mktemp -d)
trap 'rm -rf "$scratch"' EXIT
. "$here/replay_helpers.sh"

# ---- Guidance ----

# The sample walk shows what it should, and an empty one shows nothing.
check "$(cat "$here/walk.txt")" 0 "$(cat "$here/walk.expected")"
check_bytes "" 0 ""

# Every turn is shown on its own side, and only a turn of 0 is "ahead". The corner is due north.
check "$small_zone
corner 5 100 30 2
$(awk 'BEGIN { for (heading = 0; heading <= 3600; heading++) print "fix 5 0", heading, 0 }')" 0 "$(
  awk 'function show(side, tenths) {
    printf "  0.100 m  bearing   0.0  %s %3d.%d  north  +0.100  east  +0.000  seeking\n",
      side, int(tenths / 10), tenths % 10
  }
  BEGIN {
    show("ahead", 0)
    for (tenths = 1; tenths < 1800; tenths++) show("left ", tenths)
    for (tenths = 1800; tenths > 0; tenths--) show("right", tenths)
    show("ahead", 0)
  }'
)"

# No millimetre is lost on the way to the screen, even right across the largest zone.
check "zone -1000000000000 -1000000000000 1000000000000 1000000000000
corner 1000000000000 -1000000000000 30 2
fix -999999999999 999999999998 0 0" 0 "\
2828427124.745 m  bearing 135.0  right 135.0  north -1999999999.998  east +1999999999.999  seeking"
check "zone -1000000000000 -1000000000000 1000000000000 1000000000000
corner 1000000000000 -1000000000000 30 2
fix -999999999999 999999999998 - 0" 0 "\
2828427124.745 m  bearing 135.0  no heading   north -1999999999.998  east +1999999999.999  seeking"

# ---- Fixes with no heading ----

# A fix with no heading shows all but the turn, and no earlier heading stands in.
check "${start}fix 53000 46000 900 14
fix 53000 46000 - 14" 0 "\
  5.000 m  bearing 323.1  left  126.9  north  +4.000  east  -3.000  seeking
  5.000 m  bearing 323.1  no heading   north  +4.000  east  -3.000  seeking"

# It counts in the same run as the others. Exactly on the corner, it has no bearing.
check "${start}fix 50003 50004 900 12
fix 50000 50000 - 12
fix 50000 50000 900 12" 0 "\
  0.005 m  bearing 216.9  right 126.9  north  -0.004  east  -0.003  settling
  0.000 m  bearing     -  no heading   north  +0.000  east  +0.000  ARRIVED
  0.000 m  bearing  90.0  ahead   0.0  north  +0.000  east  +0.000  ARRIVED"

# Due north is a bearing of 0, and isn't taken for none.
check "${start}fix 50000 49000 - 12" 0 "\
  1.000 m  bearing   0.0  no heading   north  +1.000  east  +0.000  seeking"

# A walker can arrive with no heading at all, and the tolerance is the same.
near="  0.005 m  bearing 216.9  no heading   north  -0.004  east  -0.003"
check "$start$(printf 'fix 50003 50004 - %s\n' 25 26 25 25)" 0 "\
$near  settling
$near  seeking
$near  settling
$near  ARRIVED"

# A refused fix breaks such a run too, and a heading of -1 doesn't mean none.
check_breaks_run "fix -1 0 - -1" "the fix is outside the zone"
check_breaks_run "fix 50000 50000 - -1" "the precision is negative"
check_breaks_run "fix 50000 50000 -1 12" "the heading is out of range"

# ---- Zones and corners ----

# Loading a corner starts the count again, and a refused fix says why.
check "${small_start}fix 5 5 0 0
corner 5 5 30 2
fix 5 5 0 0
fix 5 5 3601 0
fix 5 5 0 -1" 0 "\
  0.000 m  bearing   0.0  ahead   0.0  north  +0.000  east  +0.000  settling
  0.000 m  bearing   0.0  ahead   0.0  north  +0.000  east  +0.000  settling
refused: the heading is out of range
refused: the precision is negative"

# A new zone leaves the loaded corner alone, and applies to the next, which has its own tolerance.
check "${small_start}zone 200 300 400 500
fix 5 5 0 30
fix 5 5 0 30
corner 200 500 10 2
fix 5 5 0 0
fix 200 500 0 11" 0 "\
  0.000 m  bearing   0.0  ahead   0.0  north  +0.000  east  +0.000  settling
  0.000 m  bearing   0.0  ahead   0.0  north  +0.000  east  +0.000  ARRIVED
refused: the fix is outside the zone
  0.000 m  bearing   0.0  ahead   0.0  north  +0.000  east  +0.000  seeking"

# A zone isn't checked until a corner uses it.
check "${start}zone 100 100 0 0
fix 50000 50000 - 10
fix 50000 50000 - 10
corner 5 5 30 2" 1 "\
  0.000 m  bearing     -  no heading   north  +0.000  east  +0.000  settling
  0.000 m  bearing     -  no heading   north  +0.000  east  +0.000  ARRIVED
replay: line 6: the zone's limits are invalid"

# The largest count of fixes is accepted.
check_arrivals "corner 50000 50000 30 $most; $(stand 3)" "settling settling settling"

# A refused corner says why.
check_corner "zone 100 100 0 0" "corner 5 5 30 3" "the zone's limits are invalid"
check_corner "$small_zone" "corner 5 101 30 3" "the corner is outside the zone"
check_corner "$small_zone" "corner 5 5 -1 3" "the tolerance is negative"
check_corner "$small_zone" "corner 5 5 30 1" "arrival needs at least 2 fixes"

# ---- Measuring ----

# The next two checks have their stake here.
close="at 50.003 50.004  miss 0.005  north -0.004  east -0.003"

# A result stays until a corner is loaded.
check_records "record; measure 3 20; fix 50002 50003 900 12; record
  fix 50004 50005 - 14; fix 50003 50004 - 10; record
  fix 53000 46000 0 12; record
  corner 50000 50000 30 2; record" "\
stake: none
stake: measuring 1 of 3  skipped 0  restarts 0
stake: PASS  $close  spread 0.002  precision 0.014  fixes 3  skipped 0  restarts 0  tolerance 0.030
stake: PASS  $close  spread 0.002  precision 0.014  fixes 3  skipped 0  restarts 0  tolerance 0.030
stake: none"

# A stake passes at the tolerance, and fails a millimetre over.
check_records "measure 2 20; fix 50003 50004 - 25; fix 50003 50004 - 12; record
  measure 2 20; fix 50003 50004 - 26; fix 50003 50004 - 12; record" "\
stake: PASS  $close  spread 0.000  precision 0.025  fixes 2  skipped 0  restarts 0  tolerance 0.030
stake: FAIL  $close  spread 0.000  precision 0.026  fixes 2  skipped 0  restarts 0  tolerance 0.030"

# Fixes that are each out of tolerance can pass together, if they're within the spread limit.
check_records "measure 2 40; fix 50020 50000 - 14; fix 49980 50000 - 14; record
  measure 2 39; fix 50020 50000 - 14; fix 49980 50000 - 14; record" "\
stake: PASS  at 50.000 50.000  miss 0.000  north +0.000  east +0.000  spread 0.040  \
precision 0.014  fixes 2  skipped 0  restarts 0  tolerance 0.030
stake: measuring 1 of 2  skipped 0  restarts 1"

# An earlier fix isn't averaged, and halves go away from the corner.
check_records "fix 50000 50000 0 12
  measure 2 5; fix 50001 49999 0 12; fix 50002 49998 0 12; record" "\
stake: PASS  at 50.002 49.998  miss 0.003  north +0.002  east -0.002  spread 0.001  \
precision 0.012  fixes 2  skipped 0  restarts 0  tolerance 0.030"

# Refused and imprecise fixes are counted, until the measurement has finished.
check_records "measure 2 20; fix 50100 50000 0 30; fix 90000 90000 0 31; fix -1 0 0 12
  fix 50100 50000 3601 12; fix 50102 50000 - 12; fix -1 0 0 12; record" "\
stake: FAIL  at 50.101 50.000  miss 0.101  north +0.000  east -0.101  spread 0.002  \
precision 0.030  fixes 2  skipped 3  restarts 0  tolerance 0.030"

# The pole creeps north.
check_records "measure 3 10; fix 50000 50000 0 29; fix -1 0 0 12; fix 50000 50006 0 12
  fix 50000 50012 0 12; record; fix 50000 50012 0 12; fix 50000 50013 0 12; record" "\
stake: measuring 1 of 3  skipped 1  restarts 1
stake: PASS  at 50.000 50.012  miss 0.012  north -0.012  east +0.000  spread 0.001  \
precision 0.012  fixes 3  skipped 1  restarts 1  tolerance 0.030"

# A new zone leaves a measurement alone. No sign or digit is lost on the way to the screen.
check_records "zone -9 -9 9 9; corner 0 0 $most 2; measure 2 $most; fix -1 0 - $most
  zone 100 100 200 200; fix 0 0 - 0; record" "\
stake: FAIL  at -0.001 0.000  miss 0.001  north +0.000  east +0.001  spread 0.001  \
precision 9223372036854775.807  fixes 2  skipped 0  restarts 0  tolerance 9223372036854775.807"

# The mean of a million fixes is exact, right across the largest zone.
edge=1000000000000
{
  printf '%s\n' "zone -$edge -$edge $edge $edge" "corner -$edge -$edge 30 2" "measure 1000000 0"
  repeat_line 1000000 "fix $edge $edge - 0"
  echo record
} | replay_to_scratch "a measurement of a million fixes"
expect "the record of a million fixes" "\
stake: FAIL  at 1000000000.000 1000000000.000  miss 2828427124.747  north -2000000000.000  \
east -2000000000.000  spread 0.000  precision 0.000  fixes 1000000  skipped 0  restarts 0  \
tolerance 0.030" "$(tail -n 1 "$scratch/shown")"

# ---- Arrival, through a change of tolerance ----

# A new tolerance shows nothing and applies at once, and the run carries on.
check_arrivals "fix 50003 50004 - 12; tolerance 50; fix 50018 50024 - 20; tolerance 50
  fix 50018 50024 900 20; fix 50018 50024 - 21" "settling ARRIVED ARRIVED seeking"
check_arrivals "fix 50003 50004 0 12; tolerance 20; fix 50003 50004 - 15; fix 50003 50004 - 16" \
  "settling ARRIVED seeking"

# But a fix that's outside the new tolerance doesn't count toward arrival.
check_arrivals "corner 50000 50000 3000 2; fix 52000 50000 - 12; tolerance 30
  fix 50003 50004 - 12; fix 50003 50004 - 12" "settling settling ARRIVED"

# A wider tolerance doesn't bring that fix back, even if no other has come in between.
check_arrivals "corner 50000 50000 3000 3; fix 52000 50000 - 10; tolerance 30; fix 50000 50000 - 10
  tolerance 3000; fix 50000 50000 - 10; fix 50000 50000 - 10" "settling settling settling ARRIVED"
widened="tolerance 30; fix 50003 50004 900 12; fix 50003 50004 900 12"
check_arrivals "fix 50003 50004 - 12; tolerance 16; $widened" "settling settling ARRIVED"
check_arrivals "fix 50003 50004 - 12; tolerance 17; $widened" "settling ARRIVED ARRIVED"

# Just 30 of these 40 fixes stay in the run.
check_arrivals "corner 50000 50000 3000 32; $(approach 40); tolerance 40; tolerance 3000
  $(stand 2)" "$(repeat_word 31 settling) $(repeat_word 9 ARRIVED) settling ARRIVED"

# An arrival lasts through tolerances that its whole run is within, whatever came before that run.
arrived="corner 50000 50000 3000 60; fix 52000 50000 - 10; tolerance 150; $(approach 60)
  tolerance 149"
check_arrivals "$arrived; $(stand 27)" "$(repeat_word 60 settling) $(repeat_word 28 ARRIVED)"
check_arrivals "$arrived; $(stand 1); tolerance 70; $(stand 1)" \
  "$(repeat_word 60 settling) $(repeat_word 3 ARRIVED)"

# This arrival is late, since only 32 of the 40 fixes that stay in the run still count.
check_arrivals "corner 50000 50000 3000 45; $(approach 50); tolerance 50; $(stand 13)" \
  "$(repeat_word 44 settling) $(repeat_word 6 ARRIVED) $(repeat_word 12 settling) ARRIVED"

# A tolerance may be 0 or the largest number, and lasts until a corner is loaded.
check_arrivals "tolerance 0; fix 50000 50000 - 0; fix 50000 50000 - 0; tolerance $most
  fix 0 0 - 1000; corner 50000 50000 30 2; fix 0 0 - 1000" "settling ARRIVED ARRIVED seeking"

# A run of a million fixes, each better than the last, carries on under a tolerance that they meet.
{
  printf '%s\n' "$small_zone" "corner 5 5 $most 1000000"
  seq -f "fix 5 5 - %.0f" 999999 -1 2
  printf '%s\n' "tolerance 999999" "fix 5 5 - 1" "fix 5 5 - 0"
} | replay_to_scratch "a run of a million fixes"
expect "the end of a run of a million fixes" "settling ARRIVED" \
  "$(tail -n 2 "$scratch/shown" | arrival_words)"

# ---- Measuring, through a change of tolerance ----

# A record's verdict is by the tolerance in force when it's read.
same_stake="at 50.012 50.016  miss 0.020  north -0.016  east -0.012  spread 0.000"
check_arrivals_and_records "measure 2 20; fix 50012 50016 - 14; fix 50012 50016 - 14; record
  tolerance 34; record; tolerance 33; record" "seeking seeking" "\
stake: FAIL  $same_stake  precision 0.014  fixes 2  skipped 0  restarts 0  tolerance 0.030
stake: PASS  $same_stake  precision 0.014  fixes 2  skipped 0  restarts 0  tolerance 0.034
stake: FAIL  $same_stake  precision 0.014  fixes 2  skipped 0  restarts 0  tolerance 0.033"

# Whoever reads a saved result can work out its verdict from that line alone. These have misses and
# precisions on both sides of each tolerance, which comes before, among or after their fixes.
awk -v start="$start" 'BEGIN {
  printf "%s", start
  for (miss = 0; miss <= 1200; miss += 300) for (precision = 0; precision <= 30; precision += 15) {
    for (slack = -1; slack <= 1; slack++) for (place = 0; place <= 2; place++) {
      if (miss + precision + slack < precision) continue
      print "tolerance 5000\nmeasure 2 0"
      for (sent = 0; sent <= 2; sent++) {
        if (sent == place) print "tolerance", miss + precision + slack
        if (sent < 2) print "fix", 50000 + miss, 50000, "-", precision
      }
      print "record"
    }
  }
}' | replay_to_scratch "measurements on both sides of the tolerance"
expect "working out each verdict from its own line" "90 passed and 36 failed" "$(
  awk 'function mm(name, i) {
    for (i = 1; i < NF; i++) if ($i == name) return int($(i + 1) * 1000 + 0.5)
    print "This has no " name ": " $0
  }
  /^stake:/ {
    verdict = mm("miss") + mm("precision") <= mm("tolerance") ? "PASS" : "FAIL"
    if ($2 != verdict) print "By its own figures, this is a " verdict ": " $0
    seen[verdict]++
  }
  END { printf "%d passed and %d failed", seen["PASS"], seen["FAIL"] }' "$scratch/shown"
)"

# A result gives the tolerance that judged it, to its last digit.
figures="at 50.200 50.000  miss 0.200  north +0.000  east -0.200  spread 0.000  precision 0.010  \
fixes 2  skipped 0  restarts 0"
check_records "measure 2 20; fix 50200 50000 - 10; fix 50200 50000 - 10; record
  tolerance 300; record; tolerance $most; record" "\
stake: FAIL  $figures  tolerance 0.030
stake: PASS  $figures  tolerance 0.300
stake: PASS  $figures  tolerance 9223372036854775.807"

# A measurement keeps its fixes and its counts, and takes or skips later ones by the new tolerance.
check_arrivals_and_records "measure 2 20; fix 50100 50000 - 35; fix 50100 50000 - 12
  tolerance 40; record; fix 50102 50000 - 35; record" "seeking seeking seeking" "\
stake: measuring 1 of 2  skipped 1  restarts 0
stake: FAIL  at 50.101 50.000  miss 0.101  north +0.000  east -0.101  spread 0.002  \
precision 0.035  fixes 2  skipped 1  restarts 0  tolerance 0.040"

check_arrivals_and_records "measure 2 20; fix 50012 50016 - 25; tolerance 20; fix 50012 50016 - 21
  fix 50012 50016 - 20; record" "seeking seeking seeking" "\
stake: FAIL  at 50.012 50.016  miss 0.020  north -0.016  east -0.012  spread 0.000  \
precision 0.025  fixes 2  skipped 1  restarts 0  tolerance 0.020"

# ---- The warning that a measurement is too imprecise ----

# A measurement that holds a fix too imprecise for the tolerance says so, and carries on.
doomed="corner 50000 50000 300 2; measure 3 20; fix 50000 50000 - 35; tolerance 30; record"
check_records "$doomed; fix 50000 50000 - 10; record; fix 50000 50000 - 10; record" "\
stake: measuring 1 of 3  skipped 0  restarts 0  too imprecise to pass
stake: measuring 2 of 3  skipped 0  restarts 0  too imprecise to pass
stake: FAIL  at 50.000 50.000  miss 0.000  north +0.000  east +0.000  spread 0.000  \
precision 0.035  fixes 3  skipped 0  restarts 0  tolerance 0.030"

# The warning goes with a wide enough tolerance, or a restart, and a skipped fix doesn't raise it.
check_records "$doomed; tolerance 35; record; tolerance 34; record
  fix 50021 50000 - 10; fix 50021 50000 - 35; record" "\
stake: measuring 1 of 3  skipped 0  restarts 0  too imprecise to pass
stake: measuring 1 of 3  skipped 0  restarts 0
stake: measuring 1 of 3  skipped 0  restarts 0  too imprecise to pass
stake: measuring 1 of 3  skipped 1  restarts 1"

# Beginning again ends the warning too.
check_arrivals_and_records "measure 3 20; fix 50000 50000 - 25; tolerance 0; record
  measure 3 20; record" "settling" "\
stake: measuring 1 of 3  skipped 0  restarts 0  too imprecise to pass
stake: measuring 0 of 3  skipped 0  restarts 0"

# A measurement warns exactly when a perfect finish would still fail. Each of these takes 4 steps,
# in every order, shows its progress, and is then finished by exact fixes on the corner. A step is a
# fix of some precision, a refused fix, a pole that moves and comes back, or a new tolerance.
awk 'BEGIN {
  kinds = split("fix 0 0 - 20;fix 0 0 - 21;fix 0 0 - 22;fix 3 0 - 0;fix 2 0 - 0\nfix 0 0 - 0;" \
    "tolerance 20;tolerance 21;tolerance 22", steps, ";")
  print "zone 0 0 2 0"
  for (walk = 0; walk < kinds ^ 4; walk++) {
    print "corner 0 0 21 2\nmeasure 5 1"
    for (i = 0; i < 4; i++) print steps[int(walk / kinds ^ i) % kinds + 1]
    print "record"
    for (i = 0; i < 5; i++) print "fix 0 0 - 0"
    print "record"
  }
}' | replay_to_scratch "measurements that take 4 steps, in every order"
expect "comparing each warning with its result" "4096 measurements, some with a warning" "$(
  grep ^stake: "$scratch/shown" | paste - - | awk -F '\t' '{
    is_warned = $1 ~ /  too imprecise to pass$/
    if ($2 !~ (is_warned ? "^stake: FAIL" : "^stake: PASS")) print "These disagree: " $0
    warnings += is_warned
  }
  END { print NR " measurements, " (warnings ? "some" : "none") " with a warning" }'
)"

# ---- Lines that can be read ----

# Lines may end in CR LF and have tabs, and a leading zero doesn't make a number octal.
check "$(printf '%s\r\n' "$small_zone" "" "corner 5 5 30 2"; printf '\tfix\t5 5 0100 0\r')" 0 "\
  0.000 m  bearing  10.0  ahead   0.0  north  +0.000  east  +0.000  settling"

# A comment may end in CR LF too, or be indented.
check "$(printf '%s\r\n' "#" "  # A note." "$small_zone")" 0 ""

# The lines of a measurement may end in CR LF too.
check "$start$(printf '%s\r\n' "measure 2 5" "record")" 0 \
  "stake: measuring 0 of 2  skipped 0  restarts 0"

# A sign doesn't hide a number, and -0 is a heading.
check "${start}fix +50003 +50004 -0 +12" 0 "\
  0.005 m  bearing 216.9  left  143.1  north  -0.004  east  -0.003  settling"

# ---- Lines that stop the replay ----

# Nothing after a refused corner or a bad line is replayed, or it would lead to the previous corner.
check_stops "corner 5 101 30 2" "the corner is outside the zone"
check_stops "corner 5 50 30" "expected a keyword and four whole numbers"

# The reason for stopping comes after the fixes that were shown, even where the two share a pipe.
check "${small_start}fix 5 5 0 0
fix 5 5 0 0
corner 5 101 30 2" 1 "\
  0.000 m  bearing   0.0  ahead   0.0  north  +0.000  east  +0.000  settling
  0.000 m  bearing   0.0  ahead   0.0  north  +0.000  east  +0.000  ARRIVED
replay: line 5: the corner is outside the zone"

# A line needs its zone or its corner first, a known keyword, and the right numbers.
check "corner 5 5 30 3" 1 "replay: line 1: a zone has to come before a corner"
check "fix 5 5 0 0" 1 "replay: line 1: a corner has to come before a fix"
check "fix 5 5 - 0" 1 "replay: line 1: a corner has to come before a fix"
check "stake 5 5 0 0" 1 "replay: line 1: expected zone, corner, tolerance, fix, measure or record"
for numbers in "0 0 1" "0 0 1 1 1" "0 0 1 1.5" "0 0 1 9223372036854775808"; do
  check "zone $numbers" 1 "replay: line 1: expected a keyword and four whole numbers"
done

# A line's form is checked before what has to come first.
for line in "fix 5 5 0" "corner 5 5 30"; do
  check "$line" 1 "replay: line 1: expected a keyword and four whole numbers"
done

# An unknown keyword's message depends on what follows it.
check "${start}Record" 1 "replay: line 3: expected a keyword and four whole numbers"
check "${start}Measure 2 20 0 0" 1 \
  "replay: line 3: expected zone, corner, tolerance, fix, measure or record"

# Only a lone - means no heading, and only in a heading's place.
for line in "fix 50000 50000 0 -" "fix - 50000 0 12" "fix 50000 - 0 12" "corner 50000 50000 - 2" \
  "zone 0 0 - 100" "stake 5 5 - 0" "fix 5 5 -- 0" "fix 5 5 + 0" "fix 5 5 -" "fix 5 5 - 9 0"; do
  check "$start$line" 1 "replay: line 3: expected a keyword and four whole numbers"
done

# A measurement's line is checked for its form, then for a corner, and then for its count and limit.
for numbers in "1 -1" "1000001 5"; do
  check_stops "measure $numbers" "a measurement needs 2 to 1000000 fixes"
done
check_stops "measure 2 -1" "the spread limit is negative"
for numbers in "" "2" "2 5 0" "2 5 0 0" "2 -" "2 1.5" "2 9223372036854775808"; do
  check_stops "measure $numbers" "expected measure and two whole numbers"
done
for rest in "1" "1 2 3 4" "# A note." "${cr}fix 5 5 0 0"; do
  check_stops "record $rest" "expected nothing after record"
done
check "measure 2" 1 "replay: line 1: expected measure and two whole numbers"
check "record 1" 1 "replay: line 1: expected nothing after record"
for line in "measure 2 5" "measure 1 -1" "record"; do
  check "$small_zone$lf$line" 1 "replay: line 2: a corner has to come before a measurement"
  check_bytes "$start$line" 1 "replay: line 3: the line has no ending"
  check_stops "$line@" "the line has a zero byte"
done

# A tolerance's line is checked for its form, then for a corner, and then for its sign.
check_stops "tolerance -1" "the tolerance is negative"
for rest in "" " 2.5" " 20 2" " -1 2" " 1 2 3 4" " -" " 9223372036854775808"; do
  check_stops "tolerance$rest" "expected tolerance and a whole number"
done
check "tolerance" 1 "replay: line 1: expected tolerance and a whole number"
check "tolerance -1" 1 "replay: line 1: a corner has to come before a tolerance"
check "$small_zone${lf}tolerance 20" 1 "replay: line 2: a corner has to come before a tolerance"
check_bytes "${start}tolerance 2" 1 "replay: line 3: the line has no ending"
check_stops "tolerance 2@0" "the line has a zero byte"

# ---- Damaged logs ----

# A damaged log can have zero bytes. They mustn't cut a number short, or hide a fix that ends a run.
check_stops "fix 5 5 0 3@0" "the line has a zero byte"
check_stops "@@@ 90 90 0 0" "the line has a zero byte"

# Some programs end a line with just a carriage return. A comment mustn't hide what comes after one.
joined_lines="the comment goes on after a carriage return"
check_stops "# Under a tree.${cr}fix 90 90 0 0" "$joined_lines"
check "$(tr '\n' '\r' <"$here/walk.txt")" 1 "replay: line 1: $joined_lines"

# Whichever line ends that way, either nothing is lost or the replay stops there. Joining a line to
# a blank one loses nothing. The last line has none to join, and counts as cut off, below.
for number in $(seq $(($(wc -l <"$here/walk.txt") - 1))); do
  walk=$(awk -v n="$number" '{ printf "%s%s", $0, NR == n ? "\r" : "\n" }' "$here/walk.txt")
  line=$(sed -n "${number}p" "$here/walk.txt")
  next_line=$(sed -n "$((number + 1))p" "$here/walk.txt")
  if [ -z "$line" ] || [ -z "$next_line" ]; then
    check "$walk" 0 "$(cat "$here/walk.expected")"
    continue
  fi

  case $line in
    '#'*) reason=$joined_lines ;;
    *) reason="expected a keyword and four whole numbers" ;;
  esac
  check "$walk" 1 "$(sample_shown_before "$number"; echo "replay: line $number: $reason")"
done

# ---- Logs that were cut off ----

# A log was cut off in its last precision, which was going to be 45 and so out of tolerance.
for ending in "" "$cr"; do
  check_bytes "${start}fix 50000 50000 0 12${lf}fix 50000 50000 0 4$ending" 1 "\
  0.000 m  bearing   0.0  ahead   0.0  north  +0.000  east  +0.000  settling
replay: line 4: the line has no ending"
done

# Wherever a walk is cut off, just the fixes whose lines were whole are shown, and only a cut
# between two lines succeeds.
at_each_cut "$lf" check_cut_off
at_each_cut "$cr$lf" check_cut_off

# That goes for blanks too, and it's the reason whatever else is wrong with the line.
for part in "# cut" "fix 500" " " "$cr" "@@@" "#${cr}fix" "corner 5 5 30 1" "stake 5 5 0 0" \
  "fix 50000 50000 - 4"; do
  check_bytes "$start$part" 1 "replay: line 3: the line has no ending"
done
check_bytes "$(tr '\n' '\r' <"$here/walk.txt")" 1 "replay: line 1: the line has no ending"

# ---- Failed reads and writes ----

# A walk that can't be read, or whose output is lost, is a failure.
check_fails "$here" /dev/null "Is a directory"
if [ -c /dev/full ]; then check_fails "$here/walk.txt" /dev/full "No space left on device"; fi

# The last precision was going to be 45, which is out of tolerance.
check_failed_read "${small_start}fix 5 5 0 12
fix 5 5 0 4" "\
  0.000 m  bearing   0.0  ahead   0.0  north  +0.000  east  +0.000  settling"

# Wherever a read fails, just the fixes whose lines were whole are shown.
at_each_cut "$lf" check_failed_read

# Wherever a write fails, the replay stops and says why, even if the walk has no end.
if [ -c /dev/full ]; then
  endless_walk | check_fails /dev/stdin /dev/full "No space left on device"
  for fixes in $(seq 120); do
    { endless_walk | head -n $((2 + fixes)); echo "$small_zone"; } >"$scratch/walk"
    check_fails "$scratch/walk" /dev/full "No space left on device"
  done
fi
