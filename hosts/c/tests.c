// Tries the built library as a C program sees it, up to the longest log that it takes.
#include <math.h>
#include <stdio.h>
#include <stdlib.h>
#include <string.h>
#include <time.h>
#include "reedbed.h"

#define EXPECT(condition) \
  do { \
    if (!(condition)) { \
      fprintf(stderr, "%s:%d: failed: %s\n", __FILE__, __LINE__, #condition); \
      exit(1); \
    } \
  } while (0)

static reedbed_ReportOrProblem analyze(size_t size, const double *time, const double *inlet, const double *outlet,
                                       const double *flow, double bed_volume) {
  reedbed_Readings log = {.time = {time, size}, .inlet = {inlet, size}, .outlet = {outlet, size}, .flow = {flow, size}};
  reedbed_Settings settings = {.bed_volume = bed_volume, .poured_at = 0, .thresholds = reedbed_default_thresholds()};
  return reedbed_analyze(&log, &settings);
}

static bool is_refused(reedbed_ReportOrProblem result, int kind, const char *message) {
  if (result.kind != reedbed_ReportOrProblem_failed || result.failed.kind != kind) return false;
  reedbed_Text text = reedbed_problem_text(&result.failed);
  bool matches = text.size == strlen(message) && memcmp(text.data, message, text.size) == 0;
  reedbed_drop_Text(&text);
  return matches;
}

static void test_refusals(void) {
  double time[] = {-1, 0, 1, 2}, stuck[] = {-1, 0, 0, 0}, salt[] = {0, 1, 0, 0}, flow[] = {1, 1, 1, 1};
  double broken[] = {0, 0, 0, NAN};

  reedbed_ReportOrProblem result = analyze(4, stuck, salt, broken, flow, 1);
  EXPECT(is_refused(result, reedbed_Problem_time_not_increasing, "the timestamps fail to increase at index 2"));
  EXPECT(result.failed.time_not_increasing == 2);

  result = analyze(4, time, salt, broken, flow, 1);
  EXPECT(is_refused(result, reedbed_Problem_bad_reading, "the outlet reading at index 3 is impossible"));

  result = analyze(0, NULL, NULL, NULL, NULL, 1);
  EXPECT(result.kind == reedbed_ReportOrProblem_failed && result.failed.kind == reedbed_Problem_no_background);

  reedbed_Readings log = {.time = {time, 4}, .inlet = {salt, 4}, .outlet = {salt, 4}, .flow = {flow, 4}};
  reedbed_Settings no_thresholds = {.bed_volume = 1};
  EXPECT(is_refused(reedbed_analyze(&log, &no_thresholds), reedbed_Problem_bad_setting, "early_fraction is out of range"));

  reedbed_Dose doses[] = {{.amount = 1, .start = 0, .end = 1}, {.amount = NAN, .start = 0, .end = 1}};
  reedbed_Settings dosed = {.bed_volume = 1, .thresholds = reedbed_default_thresholds(), .doses = {doses, 2}};
  result = reedbed_analyze(&log, &dosed);
  EXPECT(is_refused(result, reedbed_Problem_bad_dose, "the dose at index 1 is impossible"));
  EXPECT(result.failed.bad_dose == 1);
}

static double bell(double x, double middle, double width) {
  return exp(-pow((x - middle) / width, 2) / 2) / width;
}

// Gives the longest log a million doses. Half of them make up its pour, and the rest are traces that
// overlap each other for most of the two months.
static void test_many_doses(const reedbed_Readings *log, double bed) {
  enum { COUNT = 1000000 };
  reedbed_Dose *doses = malloc(COUNT * sizeof *doses);
  EXPECT(doses);
  double last = log->time.data[log->time.size - 1];
  for (int i = 0; i < COUNT; i += 2) {
    double start = 850 + 250.0 * i / COUNT;
    doses[i] = (reedbed_Dose){.amount = bed * sqrt(2 * M_PI) / (COUNT / 2), .start = start, .end = start + 1};
    doses[i + 1] = (reedbed_Dose){.amount = 1e-9, .start = i, .end = last - i};
  }

  reedbed_Settings settings = {.bed_volume = bed, .thresholds = reedbed_default_thresholds(), .doses = {doses, COUNT}};
  clock_t start = clock();
  reedbed_ReportOrProblem result = reedbed_analyze(log, &settings);
  printf("With a million doses, it took %.1f s.\n", (double)(clock() - start) / CLOCKS_PER_SEC);
  EXPECT(result.kind == reedbed_ReportOrProblem_ok && result.ok.verdict == reedbed_Verdict_shortcut);
  EXPECT(fabs(result.ok.early_share - 0.3) < 0.005);
  EXPECT(result.ok.seen_at_inlet.is_some && fabs(result.ok.seen_at_inlet.value - 1) < 0.005);
  reedbed_drop_Report(&result.ok);
  free(doses);
}

// Has each instrument of the longest log fail on one line in a thousand, and its outlet be dry on
// another, and tries it with and without a dose.
static void test_many_marks(const reedbed_Readings *log, double *inlet, double *outlet, double *flow, double bed) {
  int64_t count = 0;
  for (size_t i = 0; i + 3 < log->time.size; i += 1000, count++) {
    inlet[i] = outlet[i + 1] = flow[i + 2] = outlet[i + 3] = NAN;
    flow[i + 3] = 0;
  }

  reedbed_Dose dose = {.amount = bed * sqrt(2 * M_PI), .start = 850, .end = 1100};
  for (size_t doses = 0; doses <= 1; doses++) {
    reedbed_Settings settings = {.bed_volume = bed,
                                 .thresholds = reedbed_default_thresholds(),
                                 .doses = {&dose, doses},
                                 .missing_mark = {.is_some = true, .value = NAN}};
    clock_t start = clock();
    reedbed_ReportOrProblem result = reedbed_analyze(log, &settings);
    printf("With marks%s, it took %.1f s.\n", doses ? " and a dose" : "", (double)(clock() - start) / CLOCKS_PER_SEC);
    EXPECT(result.kind == reedbed_ReportOrProblem_ok && result.ok.verdict == reedbed_Verdict_shortcut);
    EXPECT(fabs(result.ok.early_share - 0.3) < 0.005);
    EXPECT(result.ok.lines_left_out == (doses ? 2 : 3) * count);
    reedbed_drop_Report(&result.ok);
  }
}

// Two months at one reading a second, through a bed so small that it's flushed almost 1000 times.
// The flow swings each day, and 30% of the salt takes a shortcut.
static void test_longest_log(void) {
  enum { SIZE = 5000000, BEFORE = 10000 };
  double bed = 5020, flowed = -BEFORE;
  double *time = malloc(4 * sizeof(double) * SIZE);
  EXPECT(time);
  double *inlet = time + SIZE, *outlet = inlet + SIZE, *flow = outlet + SIZE;
  for (int i = 0; i < SIZE; i++) {
    time[i] = i - BEFORE;
    flow[i] = i < BEFORE ? 1 : 1 + 0.5 * sin(time[i] * 2 * M_PI / 86400);
    flowed += flow[i];
    double beds = flowed / bed;
    inlet[i] = 800 + bell(beds, 0.2, 0.03);
    outlet[i] = 700 + 0.3 * bell(beds, 0.4, 0.05) + 0.7 * bell(beds, 1.5, 0.2) + 1e-4 * sin(i * 1e-3);
  }

  clock_t start = clock();
  reedbed_ReportOrProblem result = analyze(SIZE, time, inlet, outlet, flow, bed);
  printf("The longest log took %.1f s.\n", (double)(clock() - start) / CLOCKS_PER_SEC);
  EXPECT(result.kind == reedbed_ReportOrProblem_ok && result.ok.verdict == reedbed_Verdict_shortcut);
  EXPECT(fabs(result.ok.early_share - 0.3) < 0.005);

  double total = 0, edge = 0;
  for (size_t i = 0; i < result.ok.bands.size; i++) {
    reedbed_Band band = result.ok.bands.data[i];
    EXPECT(band.share >= 0 && band.from == edge && band.to > band.from);
    total += band.share;
    edge = band.to;
  }
  EXPECT(fabs(total - 1) < 1e-9 && edge > 990 * result.ok.nominal_stay);
  reedbed_drop_Report(&result.ok);

  result = analyze(SIZE, time, inlet, outlet, flow, 0.99 * bed);
  EXPECT(result.kind == reedbed_ReportOrProblem_failed && result.failed.kind == reedbed_Problem_log_too_long);

  reedbed_Readings log = {.time = {time, SIZE}, .inlet = {inlet, SIZE}, .outlet = {outlet, SIZE}, .flow = {flow, SIZE}};
  test_many_doses(&log, bed);
  test_many_marks(&log, inlet, outlet, flow, bed);
  free(time);
}

int main(void) {
  test_refusals();
  test_longest_log();
}
