/* The reader. It follows a run file a step at a time, and tallies what each well receives. */
#include <stdbool.h>
#include <stdlib.h>
#include <string.h>
#include "runfile.h"

enum { TRAYS = 256, COLUMNS = 12, ROWS = 8, TIPS = 8, WELLS = TRAYS * COLUMNS * ROWS };

typedef struct {
  int64_t received, given;
  run_portion *portions;
  size_t portion_count, capacity;
  bool is_mixed; /* It has received from several sources, or from one that changed in between. */
} well_state;

typedef struct {
  bool is_used;       /* It has drawn, from `source`. */
  bool is_soiled;     /* It has touched liquid that may differ from what's in `source`. */
  run_well source;
  int64_t source_had_received;
} tip_state;

typedef struct {
  const bool *has_troughs; /* For each tray. */
  well_state wells[WELLS];
  tip_state tips[TIPS];
  unsigned mounted; /* A bit for each tip that's on the head. */
  int64_t held;     /* The microliters in each mounted tip. */
  run_tally tally;
} robot_state;

static bool is_same_well(run_well a, run_well b) {
  return a.tray == b.tray && a.row == b.row && a.column == b.column;
}

static well_state *state_of(robot_state *robot, run_well well) {
  return &robot->wells[(well.tray * COLUMNS + well.column) * ROWS + well.row];
}

/* Finds the well under each mounted tip. Returns false if one of them isn't over a tray. */
static bool place_head(const robot_state *robot, const uint8_t *operands, run_well under[TIPS]) {
  unsigned mounted = robot->mounted;
  int tray = operands[0], row = operands[1] >> 4, column = operands[1] & 15;
  if (tray == 0 || column >= COLUMNS) return false;

  int first = 0;
  while (!(mounted >> first & 1)) first++;
  for (int tip = first; tip < TIPS; tip++, row++) {
    if (!(mounted >> tip & 1)) continue;
    if (row >= ROWS) return false;
    under[tip] = (run_well){(uint8_t)tray, robot->has_troughs[tray] ? 0 : (uint8_t)row, (uint8_t)column};
  }
  return true;
}

static void add_portion(well_state *well, run_portion portion) {
  well->received += portion.microliters;
  if (well->portion_count > 0) {
    run_portion *last = &well->portions[well->portion_count - 1];
    if (!is_same_well(last->from, portion.from) || last->source_had_received != portion.source_had_received) {
      well->is_mixed = true;
    } else if (last->target_had_given == portion.target_had_given) {
      last->microliters += portion.microliters;
      return;
    }
  }

  if (well->portion_count == well->capacity) {
    well->capacity = well->capacity ? 2 * well->capacity : 2;
    well->portions = realloc(well->portions, well->capacity * sizeof *well->portions);
    if (!well->portions) abort();
  }
  well->portions[well->portion_count++] = portion;
}

static const char *mark_empty(robot_state *robot, uint8_t tray) {
  if (tray == 0) return "there is no tray 0";
  if (robot->tally.tips > 0) return "a tray is declared empty after the run began";
  robot->tally.starts_empty[tray] = true;
  return NULL;
}

static const char *take_tips(robot_state *robot, uint8_t mask) {
  if (robot->mounted) return "the head already has tips";
  if (mask == 0) return "no tip is chosen";
  robot->mounted = mask;
  memset(robot->tips, 0, sizeof robot->tips);
  for (int tip = 0; tip < TIPS; tip++) robot->tally.tips += mask >> tip & 1;
  return NULL;
}

static const char *draw(robot_state *robot, const uint8_t *operands) {
  run_well under[TIPS];
  int64_t volume = operands[2] | operands[3] << 8;
  if (!robot->mounted) return "the head has no tips";
  if (robot->held) return "the tips still hold liquid";
  if (volume == 0) return "nothing is drawn";
  if (!place_head(robot, operands, under)) return "a tip is off the tray";

  for (int at = 0; at < TIPS; at++) {
    if (!(robot->mounted >> at & 1)) continue;
    tip_state *tip = &robot->tips[at];
    well_state *well = state_of(robot, under[at]);
    bool is_same_liquid = is_same_well(tip->source, under[at]) && tip->source_had_received == well->received;
    if (tip->is_used && !is_same_liquid) tip->is_soiled = true;
    if (tip->is_soiled) robot->tally.carryovers++;
    tip->is_used = true;
    tip->source = under[at];
    tip->source_had_received = well->received;
    well->given += volume;
  }

  robot->held = volume;
  robot->tally.moves++;
  if (volume > robot->tally.largest_draw) robot->tally.largest_draw = volume;
  return NULL;
}

static const char *dispense(robot_state *robot, const uint8_t *operands) {
  run_well under[TIPS];
  if (!robot->held) return "there is nothing to dispense";
  if (!place_head(robot, operands, under)) return "a tip is off the tray";

  for (int at = 0; at < TIPS; at++) {
    if (!(robot->mounted >> at & 1)) continue;
    tip_state *tip = &robot->tips[at];
    well_state *well = state_of(robot, under[at]);
    add_portion(well, (run_portion){under[at], tip->source, robot->held, tip->source_had_received, well->given});
  }

  /* This comes after, since a tip in a trough touches what the other tips add. */
  for (int at = 0; at < TIPS; at++) {
    if (!(robot->mounted >> at & 1)) continue;
    if (state_of(robot, under[at])->is_mixed || !robot->tally.starts_empty[under[at].tray]) {
      robot->tips[at].is_soiled = true;
    }
  }

  robot->held = 0;
  return NULL;
}

static const char *drop_tips(robot_state *robot) {
  if (!robot->mounted) return "the head has no tips";
  if (robot->held) return "the tips still hold liquid";
  robot->mounted = 0;
  return NULL;
}

/* Follows the steps from *offset up to `end`, where the CRC begins. */
static const char *follow_steps(robot_state *robot, const uint8_t *bytes, size_t end, size_t *offset) {
  static const size_t step_sizes[] = {
    [RUN_END] = 1, [RUN_EMPTY_TRAY] = 2, [RUN_TAKE_TIPS] = 2,
    [RUN_DRAW] = 5, [RUN_DISPENSE] = 3, [RUN_DROP_TIPS] = 1,
  };

  while (*offset < end) {
    const uint8_t *step = bytes + *offset;
    if (step[0] >= sizeof step_sizes / sizeof *step_sizes) return "the step is unknown";
    if (step_sizes[step[0]] > end - *offset) return "the step is cut short";

    const char *problem = NULL;
    switch (step[0]) {
      case RUN_EMPTY_TRAY: problem = mark_empty(robot, step[1]); break;
      case RUN_TAKE_TIPS: problem = take_tips(robot, step[1]); break;
      case RUN_DRAW: problem = draw(robot, step + 1); break;
      case RUN_DISPENSE: problem = dispense(robot, step + 1); break;
      case RUN_DROP_TIPS: problem = drop_tips(robot); break;
      case RUN_END:
        if (robot->mounted) return "the run ends with tips on the head";
        return *offset + 1 == end ? NULL : "there are steps after the end";
    }
    if (problem) return problem;
    *offset += step_sizes[step[0]];
  }
  return "the run has no end";
}

static void gather_portions(robot_state *robot) {
  size_t count = 0;
  for (int at = 0; at < WELLS; at++) count += robot->wells[at].portion_count;
  if (count == 0) return;

  run_tally *tally = &robot->tally;
  tally->portions = malloc(count * sizeof *tally->portions);
  if (!tally->portions) abort();
  for (int at = 0; at < WELLS; at++) {
    const well_state *well = &robot->wells[at];
    for (size_t next = 0; next < well->portion_count; next++) {
      tally->portions[tally->portion_count++] = well->portions[next];
    }
  }
}

const char *run_read(const uint8_t *bytes, size_t size, const bool has_troughs[UINT8_MAX + 1],
                     run_tally *tally, size_t *offset) {
  *offset = 0;
  if (size < RUN_MAGIC_SIZE + RUN_CRC_SIZE || memcmp(bytes, RUN_MAGIC, RUN_MAGIC_SIZE) != 0) {
    return "it isn't a run file";
  }

  size_t end = size - RUN_CRC_SIZE;
  uint32_t crc = 0;
  for (int at = 0; at < RUN_CRC_SIZE; at++) crc |= (uint32_t)bytes[end + at] << 8 * at;
  *offset = end;
  if (crc != run_crc32(bytes, end)) return "the CRC is wrong";

  robot_state *robot = calloc(1, sizeof *robot);
  if (!robot) abort();
  robot->has_troughs = has_troughs;
  *offset = RUN_MAGIC_SIZE;
  const char *problem = follow_steps(robot, bytes, end, offset);
  if (!problem) {
    gather_portions(robot);
    *tally = robot->tally;
  }

  for (int at = 0; at < WELLS; at++) free(robot->wells[at].portions);
  free(robot);
  return problem;
}
