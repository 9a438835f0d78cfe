// Pushes and sends large streams through the built library, checks all that comes out, and prints
// how fast that went. The times include the checks.
#include <time.h>

#include "client.h"

typedef struct {
  const char *name;
  uint8_t opcode;
  const char *unit;  // A message is this, repeated.
  size_t message_size, fragment_size, message_count, push_size;
} Load;

typedef struct { wsassembler_Bytes payload; size_t count; } Expected;

static double seconds(void) {
  struct timespec now;
  clock_gettime(CLOCK_MONOTONIC, &now);
  return now.tv_sec + now.tv_nsec / 1e9;
}

static void print_speed(const char *name, size_t size, size_t count, double taken) {
  printf("%-42s %8.0f MB/s %13.0f ns a message\n", name, size / taken / 1e6, taken * 1e9 / count);
}

static void check_message(void *context, wsassembler_Kind kind, wsassembler_Bytes payload) {
  (void)kind;
  Expected *expected = context;
  EXPECT(payload.size == expected->payload.size);
  EXPECT(memcmp(payload.data, expected->payload.data, payload.size) == 0);
  expected->count++;
}

// Writes the load's messages, with a ping before each fragment but the first. Returns their size.
static size_t put_messages(uint8_t *wire, Load load, const uint8_t *payload) {
  size_t size = 0;
  for (size_t message = 0; message < load.message_count; message++) {
    for (size_t at = 0; at < load.message_size; at += load.fragment_size) {
      size_t fragment = smaller(load.fragment_size, load.message_size - at);
      uint8_t final = at + fragment == load.message_size ? FINAL : 0;
      if (at > 0) size += put_frame(wire + size, FINAL | PING, "p", 1);
      size += put_frame(wire + size, final | (at ? CONTINUATION : load.opcode), payload + at, fragment);
    }
  }
  return size;
}

static void run(Load load) {
  size_t fragments = (load.message_size + load.fragment_size - 1) / load.fragment_size;
  uint8_t *payload = malloc(load.message_size);
  uint8_t *wire = malloc(load.message_count * (load.message_size + fragments * 2 * MAX_HEADER_SIZE));
  EXPECT(payload && wire);
  size_t unit_size = strlen(load.unit);
  for (size_t at = 0; at < load.message_size; at++) payload[at] = load.unit[at % unit_size];
  size_t size = put_messages(wire, load, payload);

  wsassembler_Assembler assembler;
  wsassembler_Assembler_new(load.message_size, &assembler);
  Expected expected = {{payload, load.message_size}, 0};
  double start = seconds();
  for (size_t at = 0; at < size; at += load.push_size) {
    wsassembler_Bytes bytes = {wire + at, smaller(load.push_size, size - at)};
    wsassembler_Status status = wsassembler_Assembler_push(&assembler, bytes, check_message, &expected);
    EXPECT(status.kind == wsassembler_Status_open);
  }

  // The slowest socket there is: it takes nothing until the end, and then a byte at a time.
  size_t sent = 0;
  for (wsassembler_Bytes output; (output = wsassembler_Assembler_output(&assembler)).size; sent++) {
    EXPECT(output.data[0] == (uint8_t)"\x8a\x01p"[sent % 3]);
    wsassembler_Assembler_consume_output(&assembler, 1);
  }
  double taken = seconds() - start;

  EXPECT(expected.count == load.message_count && sent == 3 * (fragments - 1) * load.message_count);
  print_speed(load.name, size, load.message_count, taken);
  wsassembler_drop_Assembler(&assembler);
  free(wire);
  free(payload);
}

static void expect_to_drain(wsassembler_Assembler *assembler, const void *bytes, size_t size) {
  wsassembler_Bytes output = wsassembler_Assembler_output(assembler);
  EXPECT(output.size >= size && memcmp(output.data, bytes, size) == 0);
  wsassembler_Assembler_consume_output(assembler, size);
}

// Queues all the messages, and then drains them with a ping in the middle of each frame. If a ping
// or a drain took time in proportion to the backlog, this would take hours.
static void run_backlog(const char *name, size_t fragment_size, size_t fragments, size_t count) {
  size_t size = fragment_size * fragments;
  uint8_t *payload = malloc(size), *header = malloc(fragment_size + MAX_HEADER_SIZE);
  EXPECT(payload && header);
  for (size_t at = 0; at < size; at++) payload[at] = ' ' + at % 89;
  size_t header_size = put_frame(header, 0, payload, fragment_size) - fragment_size - 4;
  header[1] -= 0x80;

  wsassembler_Assembler assembler;
  wsassembler_Assembler_with_settings(0, fragment_size, (int64_t)1 << 56, &assembler);
  wsassembler_Bytes text = {payload, size}, ping = {(const uint8_t *)"p", 1};
  double start = seconds();
  for (size_t message = 0; message < count; message++) {
    wsassembler_Verdict verdict = wsassembler_Assembler_send(&assembler, wsassembler_Kind_text, text);
    EXPECT(verdict == wsassembler_Verdict_accepted);
  }
  for (size_t frame = 0; frame < count * fragments; frame++) {
    size_t fragment = frame % fragments;
    header[0] = (fragment == 0 ? TEXT : CONTINUATION) | (fragment == fragments - 1 ? FINAL : 0);
    expect_to_drain(&assembler, header, header_size);
    EXPECT(wsassembler_Assembler_ping(&assembler, ping) == wsassembler_Verdict_accepted);
    expect_to_drain(&assembler, payload + fragment * fragment_size, fragment_size);
    expect_to_drain(&assembler, "\x89\x01p", 3);
    if (frame % 1024 == 0) EXPECT(seconds() - start < 60);
  }
  double taken = seconds() - start;

  EXPECT(wsassembler_Assembler_waiting_size(&assembler) == 0);
  print_speed(name, size * count, count, taken);
  wsassembler_drop_Assembler(&assembler);
  free(header);
  free(payload);
}

// Drains one byte of a message, and then in each round queues some lines behind it and discards them.
static void run_discards(const char *name, size_t begun_size, size_t fragment_size, int64_t lines,
                         size_t rounds) {
  uint8_t *zeros = calloc(begun_size, 1);
  EXPECT(zeros);
  wsassembler_Bytes begun = {zeros, begun_size}, line = {zeros, 60};
  wsassembler_Assembler assembler;
  wsassembler_Assembler_with_settings(0, fragment_size, (int64_t)1 << 56, &assembler);
  wsassembler_Assembler_send(&assembler, wsassembler_Kind_binary, begun);
  wsassembler_Assembler_consume_output(&assembler, 1);
  int64_t rest = wsassembler_Assembler_waiting_size(&assembler);

  double start = seconds();
  for (size_t round = 0; round < rounds; round++) {
    for (int64_t i = 0; i < lines; i++) wsassembler_Assembler_send(&assembler, wsassembler_Kind_text, line);
    EXPECT(wsassembler_Assembler_discard_messages(&assembler) == lines);
    EXPECT(wsassembler_Assembler_waiting_size(&assembler) == rest);
    if (round % 64 == 0) EXPECT(seconds() - start < 60);
  }

  print_speed(name, line.size * lines * rounds, lines * rounds, seconds() - start);
  wsassembler_drop_Assembler(&assembler);
  free(zeros);
}

int main(void) {
  const char *ascii = "Hello all!", *mixed = "aé漢😀";
  run((Load){"ASCII lines of 60 bytes", TEXT, ascii, 60, 60, 2000000, 16384});
  run((Load){"mixed lines of 60 bytes", TEXT, mixed, 60, 60, 2000000, 16384});
  run((Load){"mixed lines, pushed a byte at a time", TEXT, mixed, 60, 60, 200000, 1});
  run((Load){"binary messages of 60 KB", BINARY, ascii, 60000, 60000, 2000, 16384});
  run((Load){"mixed text of 60 KB in 4 KB fragments", TEXT, mixed, 60000, 4096, 2000, 16384});
  run((Load){"mixed text of 200 MB in one frame", TEXT, mixed, 200000000, 200000000, 1, 16384});
  run((Load){"mixed text of 5 MB in one-byte fragments", TEXT, mixed, 5000000, 1, 1, 16384});
  run_backlog("sending behind 20,000 lines", 60, 1, 20000);
  run_backlog("sending behind 2,000,000 lines", 60, 1, 2000000);
  run_backlog("sending 200 MB in 16 KB fragments", 16384, 12207, 1);
  run_backlog("sending 200 MB in one frame", 200000000, 1, 1);
  run_backlog("sending 5 MB in one-byte fragments", 1, 5000000, 1);
  run_discards("discarding 2,000,000 lines at once", 60, 16384, 2000000, 1);
  run_discards("discarding behind 200 MB in one frame", 200000000, 200000000, 1, 100000);
  run_discards("discarding behind 4 MB in 16 KB fragments", 4000000, 16384, 1, 100000);
  run_discards("discarding behind 5,000,000 fragments", 5000000, 1, 1, 10);
}
