// The C side of legacy.stet. It only converts between Stet's types and those of legacy/runfile.h.
// files: legacy
// cc: -Ilegacy legacy/crc32.c legacy/reader.c legacy/writer.c
#include <stdlib.h>
#include "runfile.h"
#include "stet.h"

static run_well to_run_well(Well well) { return (run_well){well.tray, well.row, well.column}; }

static Well from_run_well(run_well well, const bool *has_troughs) {
  return (Well){well.tray, well.row, well.column, has_troughs[well.tray]};
}

static Bytes legacy_write(Bytes empty_trays, TransferList transfers) {
  run_writer writer;
  run_begin(&writer);
  for (size_t at = 0; at < empty_trays.size; at++) run_empty_tray(&writer, empty_trays.data[at]);
  for (size_t at = 0; at < transfers.size; at++) {
    Transfer transfer = transfers.data[at];
    run_transfer(&writer, to_run_well(transfer.from), to_run_well(transfer.to), (uint16_t)transfer.microliters);
  }
  run_finish(&writer);

  Bytes file = stet_bytes(writer.bytes, writer.size);
  free(writer.bytes);
  return file;
}

static StetOutcome legacy_read(Bytes file, Bytes trough_trays, StetOutcome ok(Tally result)) {
  bool has_troughs[UINT8_MAX + 1] = {false};
  for (size_t at = 0; at < trough_trays.size; at++) has_troughs[trough_trays.data[at]] = true;

  run_tally tally;
  size_t offset;
  const char *problem = run_read(file.data, file.size, has_troughs, &tally, &offset);
  if (problem) return fail_with_BadFile((BadFile){.offset = offset, .problem = stet_string(problem)});

  PortionList portions = {0};
  for (size_t at = 0; at < tally.portion_count; at++) {
    run_portion portion = tally.portions[at];
    stet_push(&portions, (Portion){
      .to = from_run_well(portion.to, has_troughs),
      .from = from_run_well(portion.from, has_troughs),
      .microliters = portion.microliters,
      .source_had_received = portion.source_had_received,
      .target_had_given = portion.target_had_given,
    });
  }
  free(tally.portions);

  uint8_t empty_trays[UINT8_MAX + 1];
  size_t empty_count = 0;
  for (int tray = 0; tray <= UINT8_MAX; tray++) {
    if (tally.starts_empty[tray]) empty_trays[empty_count++] = (uint8_t)tray;
  }

  return ok((Tally){
    .empty_trays = stet_bytes(empty_trays, empty_count),
    .portions = portions,
    .moves = tally.moves,
    .tips = tally.tips,
    .largest_draw = tally.largest_draw,
    .carryovers = tally.carryovers,
  });
}
