// Prints the travel times of a bed, from a log on standard input. The log may have a line of
// headings, and then has lines of "hour,inlet,outlet,flow", with the flow in volume per hour.
// If doses are given, the inlet column may be left out. --missing=MARK names what the logger writes
// in place of a missing reading.
#include <stdio.h>
#include <stdlib.h>
#include <string.h>
#include "reedbed.h"

enum { TIME, INLET, OUTLET, FLOW, COLUMNS };

// A log with three columns has no inlet. That takes doses, and then the first reading settles it.
typedef enum { UNSETTLED, THREE_COLUMNS, FOUR_COLUMNS } Layout;

typedef struct {
  double *columns[COLUMNS];
  size_t size, capacity;
  Layout layout;
} Log;

static bool append(Log *log, const double row[COLUMNS]) {
  if (log->size == log->capacity) {
    log->capacity = 2 * log->capacity + 256;
    for (int c = 0; c < COLUMNS; c++) {
      double *grown = realloc(log->columns[c], log->capacity * sizeof *grown);
      if (!grown) return false;
      log->columns[c] = grown;
    }
  }
  for (int c = 0; c < COLUMNS; c++) log->columns[c][log->size] = row[c];
  log->size++;
  return true;
}

static bool is_blank(const char *line) {
  return line[strspn(line, " \t\r\n")] == '\0';
}

static bool starts_with_two_numbers(const char *line) {
  double first, second;
  return sscanf(line, "%lf ,%lf", &first, &second) == 2;
}

// Returns false unless the line has just the layout's numbers.
static bool parse_row(const char *line, Layout layout, double row[COLUMNS]) {
  char extra;
  if (layout == THREE_COLUMNS) return sscanf(line, "%lf ,%lf ,%lf %c", &row[TIME], &row[OUTLET], &row[FLOW], &extra) == 3;
  return sscanf(line, "%lf ,%lf ,%lf ,%lf %c", &row[TIME], &row[INLET], &row[OUTLET], &row[FLOW], &extra) == 4;
}

static const char *what_was_expected(Layout layout) {
  return layout == THREE_COLUMNS ? "expected three numbers" : "expected four numbers";
}

// Adds the reading on a line, if it has one. Returns what's wrong, or NULL.
static const char *read_line(Log *log, const char *line, size_t size, bool is_first) {
  if (strlen(line) != size) return what_was_expected(log->layout);  // A zero byte would hide the rest of the line.
  if (is_first && strncmp(line, "\xEF\xBB\xBF", 3) == 0) line += 3;  // A spreadsheet's byte order mark.

  bool is_headings = is_first && !starts_with_two_numbers(line);
  if (is_headings || is_blank(line)) return NULL;

  double row[COLUMNS] = {0};
  if (log->layout == UNSETTLED) log->layout = parse_row(line, THREE_COLUMNS, row) ? THREE_COLUMNS : FOUR_COLUMNS;
  if (!parse_row(line, log->layout, row)) return what_was_expected(log->layout);
  return append(log, row) ? NULL : "out of memory";
}

// Returns false, after saying why, if the log can't be read.
static bool read_log(Log *log) {
  char *line = NULL;
  size_t capacity = 0;
  ssize_t size;
  const char *error = NULL;
  for (size_t number = 1; !error && (size = getline(&line, &capacity, stdin)) >= 0; number++) {
    error = read_line(log, line, (size_t)size, number == 1);
    if (error) fprintf(stderr, "line %zu: %s\n", number, error);
  }
  free(line);
  if (!error && !feof(stdin)) {
    perror("can't read the log");
    return false;
  }
  return !error;
}

// Reads a number that has to be followed by `ending`. Returns what comes after that, or NULL.
static const char *parse_number(const char *text, char ending, double *number) {
  char *end;
  *number = strtod(text, &end);
  return end != text && *end == ending ? end + 1 : NULL;
}

static bool parse_dose(const char *text, reedbed_Dose *dose) {
  return (text = parse_number(text, ',', &dose->amount)) && (text = parse_number(text, ',', &dose->start)) &&
         parse_number(text, '\0', &dose->end);
}

static void print_and_drop(FILE *out, reedbed_Text text) {
  fprintf(out, "%.*s\n", (int)text.size, text.data);
  reedbed_drop_Text(&text);
}

static double share_before(reedbed_BandList bands, double time) {
  double share = 0;
  for (size_t i = 0; i < bands.size && bands.data[i].from < time; i++) {
    reedbed_Band band = bands.data[i];
    share += band.to <= time ? band.share : band.share * (time - band.from) / (band.to - band.from);
  }
  return share;
}

static void print_bar(double share) {
  printf(" %5.1f%%%s", 100 * share, share >= 0.005 ? " " : "");
  for (double percent = 0.5; percent <= 100 * share; percent++) putchar('#');
  putchar('\n');
}

static bool has_sound_figures(reedbed_Verdict verdict) {
  return verdict == reedbed_Verdict_shortcut || verdict == reedbed_Verdict_no_shortcut ||
         verdict == reedbed_Verdict_too_close;
}

static void print_report(const reedbed_Report *report) {
  print_and_drop(stdout, reedbed_verdict_text(report->verdict));
  printf("salt recovered: %.0f%%\n", 100 * report->recovery);
  if (report->lines_left_out > 0) printf("lines left out: %lld\n", (long long)report->lines_left_out);
  if (report->seen_at_inlet.is_some) printf("the inlet probe saw %.0f%% of the dose\n", 100 * report->seen_at_inlet.value);
  if (report->first_gap.is_some) printf("the first gap ends at index %lld\n", (long long)report->first_gap.value);
  if (!has_sound_figures(report->verdict)) return;

  printf("out within %.1f h: %.0f%%\n", report->early_before, 100 * report->early_share);
  printf("mean stay: %.1f h, against a nominal %.1f h\n\n", report->mean_stay, report->nominal_stay);

  // The chart goes up to twice the nominal stay.
  double step = report->nominal_stay / 8, before = 0;
  for (int row = 1; row <= 16; row++) {
    double out = share_before(report->bands, row * step);
    printf("%6.1f to %6.1f h", (row - 1) * step, row * step);
    print_bar(out - before);
    before = out;
  }
  printf("%18s", "later");
  print_bar(before < 1 ? 1 - before : 0);
}

static int analyze(const Log *log, const reedbed_Settings *settings) {
  reedbed_Readings readings = {
    .time = {log->columns[TIME], log->size},
    .inlet = {log->columns[INLET], log->layout == THREE_COLUMNS ? 0 : log->size},
    .outlet = {log->columns[OUTLET], log->size},
    .flow = {log->columns[FLOW], log->size},
  };
  reedbed_ReportOrProblem result = reedbed_analyze(&readings, settings);
  if (result.kind == reedbed_ReportOrProblem_failed) {
    print_and_drop(stderr, reedbed_problem_text(&result.failed));
    return 1;
  }
  print_report(&result.ok);
  reedbed_drop_Report(&result.ok);
  if (fflush(stdout) != 0 || ferror(stdout)) {
    perror("can't write the report");
    return 1;
  }
  return 0;
}

int main(int argc, char **argv) {
  static const char option[] = "--missing=";
  const char *mark = NULL;
  if (argc > 1 && strncmp(argv[1], option, strlen(option)) == 0) {
    mark = argv[1] + strlen(option);
    argc--;
    argv++;
  }

  size_t count = argc > 3 ? (size_t)argc - 3 : 0;
  reedbed_Dose *doses = calloc(count + 1, sizeof *doses);
  if (!doses) {
    fputs("out of memory\n", stderr);
    return 1;
  }

  reedbed_Settings settings = {.thresholds = reedbed_default_thresholds(), .doses = {doses, count}};
  bool is_valid =
    argc >= 3 && parse_number(argv[1], '\0', &settings.bed_volume) && parse_number(argv[2], '\0', &settings.poured_at);
  settings.missing_mark.is_some = mark != NULL;
  if (is_valid && mark) is_valid = parse_number(mark, '\0', &settings.missing_mark.value);
  for (size_t i = 0; is_valid && i < count; i++) is_valid = parse_dose(argv[3 + i], &doses[i]);
  if (!is_valid) {
    fputs("usage: report [--missing=MARK] BED_VOLUME POURED_AT [AMOUNT,START,END ...] < log.csv\n", stderr);
    free(doses);
    return 2;
  }

  Log log = {.layout = count == 0 ? FOUR_COLUMNS : UNSETTLED};
  int status = read_log(&log) ? analyze(&log, &settings) : 1;
  for (int c = 0; c < COLUMNS; c++) free(log.columns[c]);
  free(doses);
  return status;
}
