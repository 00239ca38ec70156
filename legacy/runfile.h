/* The robot's run file, and the older code that writes and reads it.
 *
 * A file is the four bytes "PRF1", a series of steps, the step RUN_END, and a CRC-32 of all the
 * bytes before it. A step is an opcode and its operands, with no padding. Numbers of more than one
 * byte are little-endian.
 *
 *   RUN_EMPTY_TRAY  tray                 The tray starts empty. These come before any other step.
 *   RUN_TAKE_TIPS   mask                 Mounts a new tip for each bit that's set.
 *   RUN_DRAW        tray well volume(2)  Each mounted tip draws that many microliters.
 *   RUN_DISPENSE    tray well            Each mounted tip gives all that it holds.
 *   RUN_DROP_TIPS                        Throws the mounted tips away.
 *
 * Trays are numbered from 1. A well's byte has its row in the high four bits and its column in the
 * low four, both from 0. It names the well under the mounted tip with the lowest number. The head
 * is rigid, so a tip whose number is n higher is n rows further down the same column.
 *
 * A tray may hold troughs in place of wells, each of which runs under all the rows of a column. The
 * file doesn't say which trays do. Both writers name row 0 at a trough.
 */
#ifndef RUNFILE_H
#define RUNFILE_H

#include <stdbool.h>
#include <stddef.h>
#include <stdint.h>

#define RUN_MAGIC "PRF1"
enum { RUN_MAGIC_SIZE = 4, RUN_CRC_SIZE = 4 };
enum { RUN_END, RUN_EMPTY_TRAY, RUN_TAKE_TIPS, RUN_DRAW, RUN_DISPENSE, RUN_DROP_TIPS };

typedef struct { uint8_t tray, row, column; } run_well;

uint32_t run_crc32(const uint8_t *bytes, size_t size);

/* The writer. Call run_begin, run_empty_tray for each empty tray, run_transfer for each transfer,
 * and run_finish. The file is then in `bytes`, which the caller frees. */
typedef struct { uint8_t *bytes; size_t size, capacity; } run_writer;

void run_begin(run_writer *writer);
void run_empty_tray(run_writer *writer, uint8_t tray);
void run_transfer(run_writer *writer, run_well from, run_well to, uint16_t microliters);
void run_finish(run_writer *writer);

/* What a well received from one source in one go. Additions that follow each other are summed if
 * they differ only in volume. The two running totals place the portion in the history of both of
 * its wells, so runs with the same portions leave the same mixture in every well. */
typedef struct {
  run_well to, from;
  int64_t microliters;
  int64_t source_had_received; /* All that was added to `from` before this was drawn. */
  int64_t target_had_given;    /* All that was drawn from `to` before this was added. */
} run_portion;

typedef struct {
  /* What the file says of each tray. `carryovers` takes its word, so the caller should check it. */
  bool starts_empty[UINT8_MAX + 1];
  run_portion *portions; /* By tray, column and row of `to`, and then in order of arrival. */
  size_t portion_count;
  int64_t moves;         /* How many times the head drew liquid. */
  int64_t tips;          /* How many tips it used. */
  int64_t largest_draw;  /* The most that one tip held. */
  int64_t carryovers;    /* How many times a tip drew after touching any liquid but the one it drew. */
} run_tally;

/* The reader. It follows a file as the robot would. On success it returns NULL, and the caller
 * frees tally->portions. Otherwise it returns what's wrong, and sets *offset to where. It counts a
 * trough as the well in row 0, whichever rows the tips enter it in. */
const char *run_read(const uint8_t *bytes, size_t size, const bool has_troughs[UINT8_MAX + 1],
                     run_tally *tally, size_t *offset);

#endif
