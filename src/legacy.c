// The C side of legacy.stet. It only converts between Stet's types and those of legacy/runfile.h.
// files: legacy
// cc: -Ilegacy legacy/crc32.c legacy/writer.c
#include <stdlib.h>
#include "runfile.h"
#include "stet.h"

static run_well to_run_well(Well well) { return (run_well){well.tray, well.row, well.column}; }

static Bytes legacy_write(Bytes empty_trays, TransferList transfers) {
  run_writer writer;
  run_begin(&writer);
  for (size_t at = 0; at < empty_trays.size; at++) run_empty_tray(&writer, empty_trays.data[at]);
  for (size_t at = 0; at < transfers.size; at++) {
    Transfer transfer = transfers.data[at];
    run_transfer(&writer, to_run_well(transfer.from), to_run_well(transfer.to), (uint16_t)transfer.microliters);
  }
  run_finish(&writer);

  Bytes file = stet_bytes(writer.bytes, writer.size);
  free(writer.bytes);
  return file;
}
