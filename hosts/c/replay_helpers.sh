# The helpers of replay_test.sh, which sets $replay, $here and $scratch, and then reads this file.
# A check that fails says what it tried and how the answer differs, and ends the script.

lf='
'
cr=$(printf '\r')
most=9223372036854775807

# Most walks begin with $start, which is two lines. The rest use a zone that's 100 mm across.
start="zone 0 0 100000 100000${lf}corner 50000 50000 30 2$lf"
small_zone="zone 0 0 100 100"
small_start="$small_zone${lf}corner 5 5 30 2$lf"

# ---- Building walks and answers ----

# Takes lines with a semicolon or a line break between them, and prints them as a walk after $start.
expand_walk() { printf '%s\n' "$start$1" | tr ';' '\n'; }

# Takes a count and a line.
repeat_line() { yes "$2" 2>/dev/null | head -n "$1"; }

# Takes a count and a word.
repeat_word() { repeat_line "$1" "$2" | paste -s -d ' '; }

# Prints this many fixes, which get a millimetre nearer each time, and end 1 mm from the corner.
approach() { seq -f "fix %.0f 50000 - 10" $((50000 + $1)) -1 50001; }

# Prints this many fixes on the corner.
stand() { repeat_line "$1" "fix 50000 50000 - 10"; }

endless_walk() {
  printf '%s' "$small_start"
  yes "fix 5 5 0 0" 2>/dev/null || true
}

# Prints what the sample walk shows before the line with this number.
sample_shown_before() {
  head -n "$(head -n $(($1 - 1)) "$here/walk.txt" | grep -c ^fix)" "$here/walk.expected"
}

# Reads what a walk showed, and prints the last word of each fix's line.
arrival_words() { awk '!/^stake:/ { print $NF }' | paste -s -d ' '; }

# ---- Running the replay ----

# Takes a walk's bytes, in which an @ stands for a zero byte.
replay_bytes() { printf '%s' "$1" | tr @ '\000' | "$replay"; }

# Takes the files to read and to write.
replay_files() { timeout 30 "$replay" <"$1" >"$2"; }

# Takes the bytes that can be read before a read fails. It fails because the pipe is still open, and
# dd has told it not to wait for more.
mkfifo "$scratch/pipe"
replay_until_read_fails() {
  {
    printf '%s' "$1" >&0
    dd iflag=nonblock count=0 status=none
    "$replay"
  } <>"$scratch/pipe"
}

# Takes a description of the walk that it reads, which has to succeed. What that shows is left in
# $scratch/shown.
replay_to_scratch() {
  local status=0
  "$replay" >"$scratch/shown" || status=$?
  expect "$1" "exit code 0" "exit code $status"
}

# ---- Checks ----

# Takes what was tried, what that should give, and what it gave. Every check ends here.
expect() {
  [ "$2" != "$3" ] || return 0

  {
    printf 'This failed:\n%s\n' "$1" | head -n 12
    echo "It should have given the lines marked <, and gave those marked >:"
    printf '%s\n' "$2" >"$scratch/expected"
    printf '%s\n' "$3" | diff "$scratch/expected" - | head -n 20
  } >&2
  exit 1
}

# Takes an exit code, all that should be printed, and then a command.
check_command() {
  local expected="$2${lf}exit code $1" status=0 printed
  shift 2
  printed=$("$@" 2>&1) || status=$?
  expect "$*" "$expected" "$printed${lf}exit code $status"
}

# Takes a walk's bytes, the exit code that it should give, and all that it should print.
check_bytes() { check_command "$2" "$3" replay_bytes "$1"; }

# This is the same, but it ends the walk's last line.
check() { check_bytes "$1$lf" "$2" "$3"; }

# Takes a line, and why the replay should stop at it. The fix that follows mustn't be shown.
check_stops() { check "$small_start$1${lf}fix 5 5 0 0" 1 "replay: line 3: $2"; }

# Takes a zone's line and a corner's, and why the corner should be refused.
check_corner() { check "$1$lf$2" 1 "replay: line 2: $3"; }

# Takes a fix's line, and why it should be refused. The fixes on each side of it mustn't make a run.
check_breaks_run() {
  check "${start}fix 50003 50004 - 12$lf$1${lf}fix 50003 50004 - 12" 0 "\
  0.005 m  bearing 216.9  no heading   north  -0.004  east  -0.003  settling
refused: $2
  0.005 m  bearing 216.9  no heading   north  -0.004  east  -0.003  settling"
}

# Takes the files to read and to write, and why the replay should fail.
check_fails() { check_command 1 "replay: $3" replay_files "$1" "$2"; }

# Takes lines for expand_walk, and the last word of each line that their fixes show.
check_arrivals() {
  expand_walk "$1" | replay_to_scratch "$1"
  expect "$1" "$2" "$(arrival_words <"$scratch/shown")"
}

# Takes lines for expand_walk, and what their records show. Their fixes have to show just what they
# would if nothing were measured.
check_records() {
  expand_walk "$1" | grep -v -e '^ *measure' -e '^ *record' | replay_to_scratch "$1"
  printf '%s\n' "$2" >"$scratch/records"
  check "$(expand_walk "$1")" 0 "$(expand_walk "$1" | while read -r keyword _; do
    case $keyword in
      fix) IFS= read -r shown <&3 ;;
      record) IFS= read -r shown <&4 ;;
      *) continue ;;
    esac
    printf '%s\n' "$shown"
  done 3<"$scratch/shown" 4<"$scratch/records")"
}

check_arrivals_and_records() {
  check_arrivals "$1" "$2"
  check_records "$1" "$3"
}

# Takes the bytes that can be read before a read fails, and what they should show.
check_failed_read() {
  check_command 1 "${2:+$2$lf}replay: Resource temporarily unavailable" replay_until_read_fails "$1"
}

# Takes the bytes of a walk that was cut off, what they should show, and the number of the line that
# the cut is in. There's no number if it's between two lines.
check_cut_off() {
  if [ -n "$3" ]; then
    check_bytes "$1" 1 "${2:+$2$lf}replay: line $3: the line has no ending"
  else
    check_bytes "$1" 0 "$2"
  fi
}

# Takes a line ending, and check_failed_read or check_cut_off. It cuts the sample walk before each
# of its bytes in turn, and makes that check.
at_each_cut() {
  local ending="$1" check_cut="$2" whole_lines="" number=1 line shown part
  while IFS= read -r line; do
    shown=$(sample_shown_before "$number")
    "$check_cut" "$whole_lines" "$shown" ""

    part=$line${ending%"$lf"}
    while [ -n "$part" ]; do
      "$check_cut" "$whole_lines$part" "$shown" "$number"
      part=${part%?}
    done

    whole_lines=$whole_lines$line$ending number=$((number + 1))
  done <"$here/walk.txt"
}
