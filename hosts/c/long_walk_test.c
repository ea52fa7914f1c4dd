// Sends the built library a million random fixes, in the largest zone that it allows, and then goes
// round the compass. Each answer is checked against the rules, and the heap is watched throughout.
// A twin is sent the same fixes, about half of them with no heading, and has to agree.
// Only the first of the two measures stakes, and its record is checked after every fix. Now and
// then, both are given a new tolerance.

#include <math.h>
#include <stdio.h>
#include <stdlib.h>
#include <string.h>

#include "stakeout.h"

#define CHECK(rule)                                              \
  do {                                                           \
    if (!(rule)) {                                               \
      fprintf(stderr, "line %d: failed: %s\n", __LINE__, #rule); \
      exit(1);                                                   \
    }                                                            \
  } while (0)

// The linker's --wrap sends every call of these functions here, including any from the library.
static volatile long heap_calls;

#define COUNT_CALLS(type, name, parameters, arguments) \
  type __real_##name parameters;                       \
  type __wrap_##name parameters {                      \
    heap_calls++;                                      \
    return __real_##name arguments;                    \
  }

COUNT_CALLS(void *, malloc, (size_t size), (size))
COUNT_CALLS(void *, calloc, (size_t count, size_t size), (count, size))
COUNT_CALLS(void *, realloc, (void *block, size_t size), (block, size))
COUNT_CALLS(void, free, (void *block), (block))

enum { corner_count = 1000, fixes_per_corner = 1000 };

// This is xorshift with a fixed seed, so that a failure repeats.
static int64_t between(int64_t low, int64_t high) {
  static uint64_t state = 1;
  state ^= state << 13;
  state ^= state >> 7;
  state ^= state << 17;
  return low + (int64_t)(state % (uint64_t)(high - low + 1));
}

// Most numbers are near the middle. A few are far off, or as extreme as C can pass.
static int64_t scatter(int64_t middle, int64_t spread) {
  switch (between(0, 99)) {
    case 0: return INT64_MIN;
    case 1: return INT64_MAX;
    case 2 ... 5: return between(-stakeout_max_coordinate_mm, stakeout_max_coordinate_mm);
    default: return between(middle - spread, middle + spread);
  }
}

static bool is_in_zone(int64_t coordinate) {
  return -stakeout_max_coordinate_mm <= coordinate && coordinate <= stakeout_max_coordinate_mm;
}

enum { no_reason = -1 };

static int reason_to_refuse(stakeout_Fix fix) {
  if (!is_in_zone(fix.position.easting_mm) || !is_in_zone(fix.position.northing_mm)) {
    return stakeout_BadFix_outside_zone;
  }

  if (fix.heading_tenths < 0 || fix.heading_tenths > 3600) {
    return stakeout_BadFix_heading_out_of_range;
  }

  return fix.precision_mm < 0 ? stakeout_BadFix_negative_precision : no_reason;
}

static bool is_within(__int128 east, __int128 north, __int128 reach) {
  return reach >= 0 && east * east + north * north <= reach * reach;
}

static void check_directions(stakeout_Guidance guidance, int64_t east, int64_t north,
                             int64_t heading) {
  CHECK(is_within(east, north, guidance.distance_mm));
  CHECK(!is_within(east, north, guidance.distance_mm - 1));
  CHECK(llround(guidance.offset_m.east * 1000) == east);
  CHECK(llround(guidance.offset_m.north * 1000) == north);

  double bearing = east || north ? atan2(east, north) * 1800 / M_PI : heading;
  CHECK(0 <= guidance.bearing_tenths && guidance.bearing_tenths < 3600);
  CHECK(fabs(remainder(guidance.bearing_tenths - bearing, 3600)) <= 0.500001);
  CHECK(-1800 < guidance.turn_tenths && guidance.turn_tenths <= 1800);
  CHECK(fabs(remainder(heading + guidance.turn_tenths - bearing, 3600)) <= 0.500001);
}

// Sends the twin a fix that got `answer`. A bad heading is always kept, so that both runs break.
static void check_twin(stakeout_Stakeout *twin, stakeout_Fix fix,
                       stakeout_GuidanceOrBadFix answer) {
  bool is_accepted = answer.kind == stakeout_GuidanceOrBadFix_ok;
  if (fix.heading_tenths < 0 || fix.heading_tenths > 3600 || between(0, 1)) {
    stakeout_GuidanceOrBadFix same = stakeout_Stakeout_guide(twin, &fix);
    CHECK(same.kind == answer.kind);
    CHECK(is_accepted ? same.ok.arrival == answer.ok.arrival : same.failed == answer.failed);
    return;
  }

  stakeout_FixWithoutHeading bare_fix = {
      .position = fix.position,
      .precision_mm = fix.precision_mm,
  };
  stakeout_GuidanceWithoutTurnOrBadFix bare =
      stakeout_Stakeout_guide_without_heading(twin, &bare_fix);
  CHECK((bare.kind == stakeout_GuidanceWithoutTurnOrBadFix_ok) == is_accepted);
  if (!is_accepted) {
    CHECK(bare.failed == answer.failed);
    return;
  }

  CHECK(bare.ok.arrival == answer.ok.arrival);
  CHECK(bare.ok.distance_mm == answer.ok.distance_mm);
  CHECK(bare.ok.offset_m.east == answer.ok.offset_m.east);
  CHECK(bare.ok.offset_m.north == answer.ok.offset_m.north);
  CHECK(bare.ok.bearing_tenths.is_some == (answer.ok.distance_mm > 0));
  if (answer.ok.distance_mm > 0) CHECK(bare.ok.bearing_tenths.value == answer.ok.bearing_tenths);
}

enum { most_fixes_planned = 12 };

// A plain measurement, which keeps its fixes. Its plan has a count of 0 until one has begun.
typedef struct {
  stakeout_Plan plan;
  stakeout_Fix taken[most_fixes_planned];
  int64_t count, skipped, restarts;
} Model;

static long passes_seen, fails_seen, warnings_seen;

static void begin_measuring(stakeout_Stakeout *stakeout, Model *model) {
  stakeout_Plan plan;
  plan.fix_count = between(0, 9) ? between(1, most_fixes_planned) : INT64_MAX;
  plan.spread_limit_mm = scatter(25, 26);
  stakeout_NothingOrBadPlan begun = stakeout_Stakeout_measure(stakeout, &plan);

  bool is_bad_count = plan.fix_count < 2 || plan.fix_count > 1000000;
  if (is_bad_count || plan.spread_limit_mm < 0) {
    CHECK(begun.kind == stakeout_NothingOrBadPlan_failed);
    CHECK((begun.failed == stakeout_BadPlan_fix_count_out_of_range) == is_bad_count);
  } else {
    CHECK(begun.kind == stakeout_NothingOrBadPlan_ok);
    *model = (Model){.plan = plan};
  }
}

static int64_t spread_of(const Model *model) {
  int64_t spread = 0;
  for (int i = 0; i < model->count; i++) {
    for (int j = 0; j < model->count; j++) {
      stakeout_Point one = model->taken[i].position, other = model->taken[j].position;
      int64_t east = one.easting_mm - other.easting_mm, north = one.northing_mm - other.northing_mm;
      if (east > spread) spread = east;
      if (north > spread) spread = north;
    }
  }

  return spread;
}

static void add_to_model(Model *model, stakeout_Fix fix, stakeout_Target target) {
  if (model->count == model->plan.fix_count) return;
  if (reason_to_refuse(fix) != no_reason || fix.precision_mm > target.tolerance_mm) {
    model->skipped++;
    return;
  }

  model->taken[model->count++] = fix;
  if (spread_of(model) > model->plan.spread_limit_mm) {
    model->taken[0] = fix;
    model->count = 1;
    model->restarts++;
  }
}

static void check_stake(stakeout_Stake stake, const Model *model, stakeout_Target target) {
  int64_t east_sum = 0, north_sum = 0, precision = 0;
  for (int i = 0; i < model->count; i++) {
    stakeout_Fix fix = model->taken[i];
    east_sum += target.corner.easting_mm - fix.position.easting_mm;
    north_sum += target.corner.northing_mm - fix.position.northing_mm;
    if (fix.precision_mm > precision) precision = fix.precision_mm;
  }

  // llround takes a half away from 0, which is the corner here.
  int64_t east = llround((double)east_sum / model->count);
  int64_t north = llround((double)north_sum / model->count);
  CHECK(stake.position.easting_mm == target.corner.easting_mm - east);
  CHECK(stake.position.northing_mm == target.corner.northing_mm - north);
  CHECK(is_within(east, north, stake.miss_mm) && !is_within(east, north, stake.miss_mm - 1));
  CHECK(llround(stake.offset_m.east * 1000) == east);
  CHECK(llround(stake.offset_m.north * 1000) == north);
  CHECK(stake.spread_mm == spread_of(model) && stake.worst_precision_mm == precision);
  CHECK(stake.fix_count == model->count);
  CHECK(stake.skipped == model->skipped && stake.restarts == model->restarts);
  CHECK(stake.tolerance_mm == target.tolerance_mm);
  CHECK(stake.passes == is_within(east, north, target.tolerance_mm - precision));
  passes_seen += stake.passes;
  fails_seen += !stake.passes;
}

static void check_record(stakeout_Record record, const Model *model, stakeout_Target target) {
  if (model->plan.fix_count == 0) {
    CHECK(record.kind == stakeout_Record_no_measurement);
  } else if (model->count < model->plan.fix_count) {
    CHECK(record.kind == stakeout_Record_measuring);
    stakeout_Progress progress = record.measuring;
    CHECK(progress.fixes_taken == model->count && progress.fix_count == model->plan.fix_count);
    CHECK(progress.skipped == model->skipped && progress.restarts == model->restarts);

    bool is_too_imprecise = false;
    for (int i = 0; i < model->count; i++) {
      is_too_imprecise |= model->taken[i].precision_mm > target.tolerance_mm;
    }

    CHECK(progress.is_too_imprecise == is_too_imprecise);
    warnings_seen += is_too_imprecise;
  } else {
    CHECK(record.kind == stakeout_Record_finished);
    check_stake(record.finished, model, target);
  }
}

// Returns the tolerance that's in force afterward.
static int64_t change_tolerance(stakeout_Stakeout *stakeout, int64_t current, int64_t next) {
  stakeout_Stakeout before = *stakeout;
  stakeout_NothingOrBadTarget set = stakeout_Stakeout_set_tolerance(stakeout, next);
  CHECK((set.kind == stakeout_NothingOrBadTarget_ok) == (next >= 0));
  if (next < 0) CHECK(set.failed == stakeout_BadTarget_negative_tolerance);
  if (next < 0 || next == current) CHECK(memcmp(stakeout, &before, sizeof before) == 0);
  return next < 0 ? current : next;
}

static bool is_good(stakeout_Fix fix, stakeout_Target target) {
  return is_within(target.corner.easting_mm - fix.position.easting_mm,
                   target.corner.northing_mm - fix.position.northing_mm,
                   target.tolerance_mm - fix.precision_mm);
}

// Takes the latest fix that's outside the tolerance out of a run, with all before it. Returns how
// many are left.
static long cut_run(stakeout_Fix run[], long count, stakeout_Target target) {
  long first = count;
  while (first > 0 && is_good(run[first - 1], target)) first--;
  memmove(run, run + first, (count - first) * sizeof *run);
  return count - first;
}

// Returns how many of the fixes were arrivals.
static long walk_around(stakeout_Target target) {
  stakeout_StakeoutOrBadTarget loaded = stakeout_Stakeout_load(&target);
  CHECK(loaded.kind == stakeout_StakeoutOrBadTarget_ok);
  stakeout_Stakeout twin = stakeout_Stakeout_load(&target).ok;

  Model model = {0};
  stakeout_Fix run[fixes_per_corner];
  long arrivals = 0, in_a_row = 0;
  for (int i = 0; i < fixes_per_corner; i++) {
    if (between(0, 19) == 0) begin_measuring(&loaded.ok, &model);
    while (between(0, 9) == 0) {
      int64_t next = scatter(30, 31);
      change_tolerance(&twin, target.tolerance_mm, next);
      target.tolerance_mm = change_tolerance(&loaded.ok, target.tolerance_mm, next);
      in_a_row = cut_run(run, in_a_row, target);
      check_record(stakeout_Stakeout_record(&loaded.ok), &model, target);
    }

    stakeout_Fix fix;
    fix.position.easting_mm = scatter(target.corner.easting_mm, 20);
    fix.position.northing_mm = scatter(target.corner.northing_mm, 20);
    fix.heading_tenths = scatter(1800, 1801);
    fix.precision_mm = scatter(10, 11);
    stakeout_GuidanceOrBadFix answer = stakeout_Stakeout_guide(&loaded.ok, &fix);
    check_twin(&twin, fix, answer);
    add_to_model(&model, fix, target);
    check_record(stakeout_Stakeout_record(&loaded.ok), &model, target);

    int reason = reason_to_refuse(fix);
    CHECK((answer.kind == stakeout_GuidanceOrBadFix_ok) == (reason == no_reason));
    if (reason != no_reason) {
      CHECK(answer.failed == reason);
      in_a_row = 0;
      continue;
    }

    int64_t east = target.corner.easting_mm - fix.position.easting_mm;
    int64_t north = target.corner.northing_mm - fix.position.northing_mm;
    check_directions(answer.ok, east, north, fix.heading_tenths);

    run[in_a_row] = fix;
    in_a_row = is_good(fix, target) ? in_a_row + 1 : 0;
    CHECK((answer.ok.arrival == stakeout_Arrival_seeking) == (in_a_row == 0));
    CHECK((answer.ok.arrival == stakeout_Arrival_arrived) == (in_a_row >= target.fixes_needed));
    arrivals += answer.ok.arrival == stakeout_Arrival_arrived;
  }

  return arrivals;
}

// The bearing's proof trusts angles that Stet worked out, so this checks each against C's.
// It looks a hundred-millionth of a degree each side of where one bearing gives way to the next.
static void go_round_compass(stakeout_Zone zone) {
  stakeout_Target target = {.zone = zone, .corner = {0, 0}, .tolerance_mm = 0, .fixes_needed = 2};
  stakeout_StakeoutOrBadTarget loaded = stakeout_Stakeout_load(&target);
  CHECK(loaded.kind == stakeout_StakeoutOrBadTarget_ok);

  for (int bearing = 0; bearing < 3600; bearing++) {
    for (int is_past = 0; is_past <= 1; is_past++) {
      double angle = ((bearing + 0.5) / 10 + (is_past ? 1e-8 : -1e-8)) * M_PI / 180;
      stakeout_Fix fix = {
          .position.easting_mm = -llround(sin(angle) * stakeout_max_coordinate_mm),
          .position.northing_mm = -llround(cos(angle) * stakeout_max_coordinate_mm),
      };
      stakeout_GuidanceOrBadFix answer = stakeout_Stakeout_guide(&loaded.ok, &fix);
      CHECK(answer.kind == stakeout_GuidanceOrBadFix_ok);
      CHECK(answer.ok.bearing_tenths == (bearing + is_past) % 3600);
    }
  }
}

int main(void) {
  int64_t limit = stakeout_max_coordinate_mm;
  stakeout_Target target = {
      .zone.south_west = {.easting_mm = -limit, .northing_mm = -limit},
      .zone.north_east = {.easting_mm = limit, .northing_mm = limit},
  };

  long arrivals = 0;
  for (int i = 0; i < corner_count; i++) {
    // Some corners are on the zone's edges, so that fixes stray over them.
    target.corner.easting_mm = i % 5 ? between(-limit, limit) : limit;
    target.corner.northing_mm = i % 7 ? between(-limit, limit) : -limit;
    target.tolerance_mm = between(0, 60);
    target.fixes_needed = between(2, 5);
    arrivals += walk_around(target);
  }

  CHECK(arrivals > 10000 && passes_seen > 10000 && fails_seen > 10000 && warnings_seen > 10000);
  go_round_compass(target.zone);
  CHECK(heap_calls == 0);

  // This shows that the heap really was being watched.
  void *volatile block = malloc(1);
  free(block);
  CHECK(heap_calls == 2);
  return 0;
}
