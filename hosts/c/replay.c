// Replays a walk from standard input, and prints what the guidance screen would show for each fix.
// walk.txt is an example. Each line is blank, a comment that begins with #, or one of these:
//
//   zone MIN_EASTING MIN_NORTHING MAX_EASTING MAX_NORTHING
//   corner EASTING NORTHING TOLERANCE FIXES_NEEDED
//   tolerance TOLERANCE
//   fix EASTING NORTHING HEADING PRECISION
//   measure COUNT SPREAD_LIMIT
//   record
//
// Headings are in tenths of a degree, and lengths are in millimetres. A fix that has no heading has
// a lone - in its place. A zone applies to the corners that come after it. Every line has to end in
// LF or CR LF, even the last. `tolerance` changes the loaded corner's tolerance. `measure` begins
// to measure the stake, and `record` prints a line with that measurement's progress or result.

#define _POSIX_C_SOURCE 200809L

#include <errno.h>
#include <inttypes.h>
#include <stdio.h>
#include <stdlib.h>
#include <string.h>

#include "stakeout.h"

// ---- Showing the library's answers ----

static const char *const target_problems[] = {
    [stakeout_BadTarget_invalid_zone] = "the zone's limits are invalid",
    [stakeout_BadTarget_corner_outside_zone] = "the corner is outside the zone",
    [stakeout_BadTarget_negative_tolerance] = "the tolerance is negative",
    [stakeout_BadTarget_too_few_fixes] = "arrival needs at least 2 fixes",
};

static const char *const fix_problems[] = {
    [stakeout_BadFix_outside_zone] = "the fix is outside the zone",
    [stakeout_BadFix_heading_out_of_range] = "the heading is out of range",
    [stakeout_BadFix_negative_precision] = "the precision is negative",
};

static const char *const plan_problems[] = {
    [stakeout_BadPlan_fix_count_out_of_range] = "a measurement needs 2 to 1000000 fixes",
    [stakeout_BadPlan_negative_spread_limit] = "the spread limit is negative",
};

static const char *const arrivals[] = {
    [stakeout_Arrival_seeking] = "seeking",
    [stakeout_Arrival_settling] = "settling",
    [stakeout_Arrival_arrived] = "ARRIVED",
};

// This is room for the text of a bearing or a turn.
enum { column_size = 32 };

static void show_refusal(stakeout_BadFix reason) { printf("refused: %s\n", fix_problems[reason]); }

// Both kinds of fix are shown in these columns. The turn comes as words, since there may be none.
static void show_guidance(int64_t distance_mm, stakeout_IntOrNone bearing_tenths, const char *turn,
                          stakeout_Offset offset_m, stakeout_Arrival arrival) {
  char bearing[column_size] = "-";
  if (bearing_tenths.is_some) {
    int tenths = (int)bearing_tenths.value;
    snprintf(bearing, sizeof bearing, "%d.%d", tenths / 10, tenths % 10);
  }

  printf("%7.3f m  bearing %5s  %-11s  north %+7.3f  east %+7.3f  %s\n", distance_mm / 1000.0,
         bearing, turn, offset_m.north, offset_m.east, arrivals[arrival]);
}

// The zone doesn't limit a precision or a tolerance, so a double might not hold all their digits.
static void show_metres(const char *before, int64_t mm) {
  printf("%s%s%lld.%03lld", before, mm < 0 ? "-" : "", llabs(mm / 1000), llabs(mm % 1000));
}

static void show_progress(stakeout_Progress progress) {
  printf("stake: measuring %" PRId64 " of %" PRId64 "  skipped %" PRId64 "  restarts %" PRId64
         "%s\n",
         progress.fixes_taken, progress.fix_count, progress.skipped, progress.restarts,
         progress.is_too_imprecise ? "  too imprecise to pass" : "");
}

static void show_stake(stakeout_Stake stake) {
  fputs(stake.passes ? "stake: PASS" : "stake: FAIL", stdout);
  show_metres("  at ", stake.position.easting_mm);
  show_metres(" ", stake.position.northing_mm);
  show_metres("  miss ", stake.miss_mm);
  printf("  north %+.3f  east %+.3f", stake.offset_m.north, stake.offset_m.east);
  show_metres("  spread ", stake.spread_mm);
  show_metres("  precision ", stake.worst_precision_mm);
  printf("  fixes %" PRId64 "  skipped %" PRId64 "  restarts %" PRId64, stake.fix_count,
         stake.skipped, stake.restarts);
  show_metres("  tolerance ", stake.tolerance_mm);
  putchar('\n');
}

// ---- Reading a line ----

static const char blanks[] = " \t\r\n";

// Takes the next word off the rest of a line. Returns NULL if there are no more.
static const char *next_word(char **rest) { return strtok_r(NULL, blanks, rest); }

// Returns false if the word is missing, or isn't a whole number that fits.
static bool parse_number(const char *word, int64_t *number) {
  if (!word) return false;

  char *end;
  errno = 0;
  *number = strtoll(word, &end, 10);
  return !errno && !*end;
}

static bool read_number(char **rest, int64_t *number) {
  return parse_number(next_word(rest), number);
}

static bool read_point(char **rest, stakeout_Point *point) {
  return read_number(rest, &point->easting_mm) && read_number(rest, &point->northing_mm);
}

// A heading is a number, or a lone - if there's none.
static bool read_heading(char **rest, bool *has_heading, int64_t *heading_tenths) {
  const char *word = next_word(rest);
  if (!word) return false;

  *has_heading = strcmp(word, "-") != 0;
  return !*has_heading || parse_number(word, heading_tenths);
}

static bool read_end(char **rest) { return !next_word(rest); }

// ---- Replaying a line ----
//
// Each keyword has a function, which reads the rest of the line, checks what had to come before it,
// and then calls the library. It returns what's wrong with the line, or NULL.

typedef struct {
  bool has_zone, has_corner;
  stakeout_Zone zone;
  stakeout_Stakeout stakeout;
} Controller;

static const char not_four_numbers[] = "expected a keyword and four whole numbers";
static const char no_corner_to_measure[] = "a corner has to come before a measurement";

static const char *replay_zone(Controller *controller, char **rest) {
  stakeout_Zone zone;
  bool is_readable =
      read_point(rest, &zone.south_west) && read_point(rest, &zone.north_east) && read_end(rest);
  if (!is_readable) return not_four_numbers;

  controller->zone = zone;
  controller->has_zone = true;
  return NULL;
}

static const char *replay_corner(Controller *controller, char **rest) {
  stakeout_Target target = {.zone = controller->zone};
  bool is_readable = read_point(rest, &target.corner) && read_number(rest, &target.tolerance_mm) &&
                     read_number(rest, &target.fixes_needed) && read_end(rest);
  if (!is_readable) return not_four_numbers;
  if (!controller->has_zone) return "a zone has to come before a corner";

  stakeout_StakeoutOrBadTarget loaded = stakeout_Stakeout_load(&target);
  if (loaded.kind != stakeout_StakeoutOrBadTarget_ok) return target_problems[loaded.failed];

  controller->stakeout = loaded.ok;
  controller->has_corner = true;
  return NULL;
}

static const char *replay_tolerance(Controller *controller, char **rest) {
  int64_t tolerance_mm;
  bool is_readable = read_number(rest, &tolerance_mm) && read_end(rest);
  if (!is_readable) return "expected tolerance and a whole number";
  if (!controller->has_corner) return "a corner has to come before a tolerance";

  stakeout_NothingOrBadTarget set =
      stakeout_Stakeout_set_tolerance(&controller->stakeout, tolerance_mm);
  return set.kind == stakeout_NothingOrBadTarget_ok ? NULL : target_problems[set.failed];
}

static void guide(stakeout_Stakeout *stakeout, const stakeout_Fix *fix) {
  stakeout_GuidanceOrBadFix answer = stakeout_Stakeout_guide(stakeout, fix);
  if (answer.kind != stakeout_GuidanceOrBadFix_ok) {
    show_refusal(answer.failed);
    return;
  }

  stakeout_Guidance guidance = answer.ok;
  int tenths = (int)guidance.turn_tenths;
  const char *side = tenths < 0 ? "left" : tenths > 0 ? "right" : "ahead";
  char turn[column_size];
  snprintf(turn, sizeof turn, "%-5s %3d.%d", side, abs(tenths) / 10, abs(tenths) % 10);

  stakeout_IntOrNone bearing = {.is_some = true, .value = guidance.bearing_tenths};
  show_guidance(guidance.distance_mm, bearing, turn, guidance.offset_m, guidance.arrival);
}

static void guide_without_heading(stakeout_Stakeout *stakeout,
                                  const stakeout_FixWithoutHeading *fix) {
  stakeout_GuidanceWithoutTurnOrBadFix answer =
      stakeout_Stakeout_guide_without_heading(stakeout, fix);
  if (answer.kind != stakeout_GuidanceWithoutTurnOrBadFix_ok) {
    show_refusal(answer.failed);
    return;
  }

  stakeout_GuidanceWithoutTurn guidance = answer.ok;
  show_guidance(guidance.distance_mm, guidance.bearing_tenths, "no heading", guidance.offset_m,
                guidance.arrival);
}

// A refused fix is shown, and the walk goes on.
static const char *replay_fix(Controller *controller, char **rest) {
  stakeout_Fix fix;
  bool has_heading;
  bool is_readable = read_point(rest, &fix.position) &&
                     read_heading(rest, &has_heading, &fix.heading_tenths) &&
                     read_number(rest, &fix.precision_mm) && read_end(rest);
  if (!is_readable) return not_four_numbers;
  if (!controller->has_corner) return "a corner has to come before a fix";

  if (has_heading) {
    guide(&controller->stakeout, &fix);
  } else {
    stakeout_FixWithoutHeading bare = {.position = fix.position, .precision_mm = fix.precision_mm};
    guide_without_heading(&controller->stakeout, &bare);
  }

  return NULL;
}

static const char *replay_measure(Controller *controller, char **rest) {
  stakeout_Plan plan;
  bool is_readable = read_number(rest, &plan.fix_count) &&
                     read_number(rest, &plan.spread_limit_mm) && read_end(rest);
  if (!is_readable) return "expected measure and two whole numbers";
  if (!controller->has_corner) return no_corner_to_measure;

  stakeout_NothingOrBadPlan begun = stakeout_Stakeout_measure(&controller->stakeout, &plan);
  return begun.kind == stakeout_NothingOrBadPlan_ok ? NULL : plan_problems[begun.failed];
}

static const char *replay_record(const Controller *controller, char **rest) {
  if (!read_end(rest)) return "expected nothing after record";
  if (!controller->has_corner) return no_corner_to_measure;

  stakeout_Record record = stakeout_Stakeout_record(&controller->stakeout);
  switch (record.kind) {
    case stakeout_Record_no_measurement: puts("stake: none"); break;
    case stakeout_Record_measuring: show_progress(record.measuring); break;
    case stakeout_Record_finished: show_stake(record.finished); break;
  }

  return NULL;
}

// The keyword is only blamed if the rest of the line has the usual four numbers.
static const char *unknown_keyword_problem(char **rest) {
  int64_t unused;
  for (int i = 0; i < 4; i++) {
    if (!read_number(rest, &unused)) return not_four_numbers;
  }

  if (!read_end(rest)) return not_four_numbers;
  return "expected zone, corner, tolerance, fix, measure or record";
}

// A carriage return may have been meant to end the comment, which would then hide the next line.
static const char *comment_problem(const char *comment) {
  const char *rest = comment + strcspn(comment, "\r");
  return rest[strspn(rest, blanks)] ? "the comment goes on after a carriage return" : NULL;
}

// Returns what's wrong with the line, or NULL.
static const char *replay_line(Controller *controller, char *line, size_t length) {
  // A log that was cut off can end in part of a number, such as the 4 of a precision of 45.
  if (line[length - 1] != '\n') return "the line has no ending";

  // strtok_r would take a zero byte for the end of the line, and drop the rest unseen.
  if (memchr(line, '\0', length)) return "the line has a zero byte";

  const char *start = line + strspn(line, blanks);
  if (*start == '#') return comment_problem(start);

  char *rest;
  const char *keyword = strtok_r(line, blanks, &rest);
  if (!keyword) return NULL;
  if (strcmp(keyword, "tolerance") == 0) return replay_tolerance(controller, &rest);
  if (strcmp(keyword, "measure") == 0) return replay_measure(controller, &rest);
  if (strcmp(keyword, "record") == 0) return replay_record(controller, &rest);
  if (strcmp(keyword, "fix") == 0) return replay_fix(controller, &rest);
  if (strcmp(keyword, "zone") == 0) return replay_zone(controller, &rest);
  if (strcmp(keyword, "corner") == 0) return replay_corner(controller, &rest);
  return unknown_keyword_problem(&rest);
}

int main(void) {
  // Each fix goes out as it's shown, so that an error can't overtake it in a pipe or a file.
  setvbuf(stdout, NULL, _IOLBF, 0);

  Controller controller = {0};
  char *line = NULL;
  size_t capacity = 0, line_number = 0;
  const char *problem = NULL;
  while (!problem && !ferror(stdout)) {
    // If a read fails partway through a line, getline still returns the part that it has.
    ssize_t length = getline(&line, &capacity, stdin);
    if (length == -1 || ferror(stdin)) break;

    line_number++;
    problem = replay_line(&controller, line, (size_t)length);
  }

  free(line);
  if (problem) {
    fprintf(stderr, "replay: line %zu: %s\n", line_number, problem);
    return 1;
  }

  if (!feof(stdin) || fflush(stdout) != 0 || ferror(stdout)) {
    perror("replay");
    return 1;
  }

  return 0;
}
