/* The older writer. Each transfer gets a new tip and one move, however large its volume is. */
#include <stdlib.h>
#include "runfile.h"

static void put(run_writer *writer, uint8_t byte) {
  if (writer->size == writer->capacity) {
    writer->capacity = writer->capacity ? 2 * writer->capacity : 256;
    writer->bytes = realloc(writer->bytes, writer->capacity);
    if (!writer->bytes) abort();
  }
  writer->bytes[writer->size++] = byte;
}

static void put_number(run_writer *writer, uint32_t number, int size) {
  for (int at = 0; at < size; at++) put(writer, (uint8_t)(number >> 8 * at));
}

static void put_well(run_writer *writer, run_well well) {
  put(writer, well.tray);
  put(writer, (uint8_t)(well.row << 4 | well.column));
}

void run_begin(run_writer *writer) {
  *writer = (run_writer){0};
  for (int at = 0; at < RUN_MAGIC_SIZE; at++) put(writer, (uint8_t)RUN_MAGIC[at]);
}

void run_empty_tray(run_writer *writer, uint8_t tray) {
  put(writer, RUN_EMPTY_TRAY);
  put(writer, tray);
}

void run_transfer(run_writer *writer, run_well from, run_well to, uint16_t microliters) {
  put(writer, RUN_TAKE_TIPS);
  put(writer, 1);
  put(writer, RUN_DRAW);
  put_well(writer, from);
  put_number(writer, microliters, 2);
  put(writer, RUN_DISPENSE);
  put_well(writer, to);
  put(writer, RUN_DROP_TIPS);
}

void run_finish(run_writer *writer) {
  put(writer, RUN_END);
  put_number(writer, run_crc32(writer->bytes, writer->size), RUN_CRC_SIZE);
}
