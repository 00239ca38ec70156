/* Gives the reader generated run files, whole and damaged. sanitizers.sh builds and runs this.
 * The same seed always gives the same files. */
#include <inttypes.h>
#include <stdio.h>
#include <stdlib.h>
#include <string.h>
#include "runfile.h"

/* PROBLEMS is how many different ones the reader can report. */
enum { MAX_SIZE = 4096, PROBLEMS = 16 };

/* A file, and what its steps added up to before any damage. */
typedef struct {
  uint8_t bytes[MAX_SIZE];
  size_t size;
  int64_t moves, tips, microliters;
} sample;

static uint64_t random_state;
static long file_number;
static const char *problems_seen[PROBLEMS];
static int problem_count;

#define EXPECT(condition) \
  do { \
    if (!(condition)) { \
      fprintf(stderr, "file %ld, line %d: expected %s\n", file_number, __LINE__, #condition); \
      exit(1); \
    } \
  } while (0)

static unsigned below(size_t limit) {
  random_state = random_state * 6364136223846793005u + 1442695040888963407u;
  return (unsigned)((random_state >> 33) % limit);
}

/* Favors both ends, so that wells repeat and the edges of the reader's tables are reached. */
static uint8_t between(unsigned low, unsigned high) {
  unsigned choice = below(3);
  return (uint8_t)(choice == 0 ? low : choice == 1 ? high : low + below(high - low + 1));
}

static run_well random_well(unsigned last_row) {
  run_well well;
  well.tray = between(1, 255);
  well.row = between(0, last_row);
  well.column = between(0, 11);
  return well;
}

static void put(sample *file, unsigned byte) {
  EXPECT(file->size < MAX_SIZE);
  file->bytes[file->size++] = (uint8_t)byte;
}

static void put_step_at(sample *file, unsigned opcode, run_well well) {
  put(file, opcode);
  put(file, well.tray);
  put(file, well.row << 4 | well.column);
}

static void put_crc(sample *file) {
  uint32_t crc = run_crc32(file->bytes, file->size);
  for (int at = 0; at < RUN_CRC_SIZE; at++) put(file, crc >> 8 * at);
}

static void write_with_old_writer(sample *file) {
  run_writer writer;
  run_begin(&writer);
  for (unsigned left = below(3); left > 0; left--) run_empty_tray(&writer, between(1, 255));
  for (unsigned left = below(100); left > 0; left--) {
    run_well from = random_well(7), to = random_well(7);
    uint16_t microliters = (uint16_t)(1 + below(65535));
    run_transfer(&writer, from, to, microliters);
    file->moves++;
    file->tips++;
    file->microliters += microliters;
  }
  run_finish(&writer);
  for (size_t at = 0; at < writer.size; at++) put(file, writer.bytes[at]);
  free(writer.bytes);
}

static void write_with_many_tips(sample *file) {
  for (int at = 0; at < RUN_MAGIC_SIZE; at++) put(file, RUN_MAGIC[at]);
  for (unsigned sets = below(6); sets > 0; sets--) {
    unsigned mask = between(1, 255), tips = 0, lowest = 0, highest = 0;
    for (unsigned tip = 0; tip < 8; tip++) {
      if (!(mask >> tip & 1)) continue;
      if (tips++ == 0) lowest = tip;
      highest = tip;
    }

    put(file, RUN_TAKE_TIPS);
    put(file, mask);
    file->tips += tips;
    for (unsigned trips = below(6); trips > 0; trips--) {
      unsigned microliters = 1 + below(300), last_row = 7 - (highest - lowest);
      put_step_at(file, RUN_DRAW, random_well(last_row));
      put(file, microliters);
      put(file, microliters >> 8);
      put_step_at(file, RUN_DISPENSE, random_well(last_row));
      file->moves++;
      file->microliters += tips * microliters;
    }
    put(file, RUN_DROP_TIPS);
  }
  put(file, RUN_END);
  put_crc(file);
}

/* Changes, adds or removes a byte, or cuts the file off. */
static void damage(sample *file) {
  if (file->size == 0) return;
  size_t at = below(file->size), after = file->size - at - 1;
  uint8_t byte = below(2) ? (uint8_t)below(7) : between(0, 255);
  switch (below(4)) {
    case 0: file->bytes[at] = byte; break;
    case 1: put(file, 0); memmove(file->bytes + at + 1, file->bytes + at, after + 1); file->bytes[at] = byte; break;
    case 2: memmove(file->bytes + at, file->bytes + at + 1, after); file->size--; break;
    case 3: file->size = at; break;
  }
}

static void note_problem(const char *problem) {
  for (int at = 0; at < problem_count; at++) {
    if (strcmp(problems_seen[at], problem) == 0) return;
  }
  EXPECT(problem_count < PROBLEMS);
  problems_seen[problem_count++] = problem;
}

static bool is_on_a_tray(run_well well) { return well.tray > 0 && well.row < 8 && well.column < 12; }

/* Returns whether the reader accepts the file. One that's whole has to add up, too. */
static bool try_reading(const sample *file, bool is_whole) {
  /* With a block of just the file's size, the sanitizer sees any read beyond it. */
  uint8_t *bytes = malloc(file->size);
  if (file->size > 0) memcpy(bytes, file->bytes, file->size);
  run_tally tally;
  size_t offset;
  bool has_troughs[UINT8_MAX + 1] = {false};
  for (unsigned left = below(3); left > 0; left--) has_troughs[between(1, 255)] = true;
  const char *problem = run_read(bytes, file->size, has_troughs, &tally, &offset);
  free(bytes);
  if (problem) {
    EXPECT(offset <= file->size);
    note_problem(problem);
    return false;
  }

  int64_t microliters = 0;
  for (size_t at = 0; at < tally.portion_count; at++) {
    run_portion portion = tally.portions[at];
    EXPECT(is_on_a_tray(portion.from) && is_on_a_tray(portion.to) && portion.microliters > 0);
    EXPECT(!has_troughs[portion.from.tray] || portion.from.row == 0);
    EXPECT(!has_troughs[portion.to.tray] || portion.to.row == 0);
    microliters += portion.microliters;
  }
  free(tally.portions);
  if (is_whole) {
    EXPECT(tally.moves == file->moves && tally.tips == file->tips && microliters == file->microliters);
  }
  return true;
}

int main(int count, char **arguments) {
  if (count != 3) return fprintf(stderr, "usage: fuzz_legacy FILES SEED\n"), 2;
  long files = atol(arguments[1]), damaged_but_accepted = 0;
  random_state = strtoumax(arguments[2], NULL, 10);

  for (file_number = 0; file_number < files; file_number++) {
    sample file = {0};
    if (below(4) == 0) write_with_old_writer(&file); else write_with_many_tips(&file);

    switch (below(8)) {
      case 0:
        EXPECT(try_reading(&file, true));
        break;
      case 1: {
        size_t at = below(file.size);
        file.bytes[at] ^= (uint8_t)(1 + below(255));
        EXPECT(!try_reading(&file, false));
        break;
      }
      case 2:
        file.size = below(file.size);
        EXPECT(!try_reading(&file, false));
        break;
      default:
        /* The CRC is made right again, or the damage would never reach the steps. */
        file.size -= RUN_CRC_SIZE;
        for (unsigned left = 1 + below(3); left > 0; left--) damage(&file);
        put_crc(&file);
        damaged_but_accepted += try_reading(&file, false);
    }
  }

  /* The damage has to get to every part of the reader, or passing would show little. */
  EXPECT(problem_count == PROBLEMS);
  EXPECT(damaged_but_accepted > 0);
  return 0;
}
