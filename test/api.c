// Tests what only a C caller sees: the library's memory, and the rules of its calls.
//
// These only measure memory between calls. A buffer that grows holds more for a moment, so README.md's
// figures are higher, and memory.c tests those.
#include "counting.h"

enum { IDLE_MEMORY = 20000 };

static int delivered;

static uint8_t push(wsassembler_Assembler *assembler, const uint8_t *bytes, size_t size) {
  wsassembler_Bytes pushed = {bytes, size};
  return wsassembler_Assembler_push(assembler, pushed, count_message, &delivered).kind;
}

static void a_declared_length_takes_no_memory(wsassembler_Assembler *assembler) {
  const uint8_t terabyte[] = {FINAL | BINARY, 0xff, 0, 0, 1, 0, 0, 0, 0, 0, 1, 2, 3, 4, 'a'};
  EXPECT(push(assembler, terabyte, sizeof terabyte) == wsassembler_Status_open);
  EXPECT(bytes_in_use < 100);
}

static void a_delivered_message_is_freed(wsassembler_Assembler *assembler) {
  size_t size = put_frame(wire, FINAL | TEXT, zeros, BIG);
  push(assembler, wire, size - 1);
  EXPECT(delivered == 0 && bytes_in_use >= BIG - 1);
  push(assembler, wire + size - 1, 1);
  EXPECT(delivered == 1 && bytes_in_use < IDLE_MEMORY);
}

static void between_calls_a_message_holds_at_most_twice_its_size(wsassembler_Assembler *assembler) {
  size_t size = put_frame(wire, FINAL | BINARY, zeros, BIG);
  for (size_t at = 1; at <= size; at++) {
    push(assembler, wire + at - 1, 1);
    EXPECT(bytes_in_use <= 2 * at + 100);
  }
  EXPECT(delivered == 1);
}

static void an_unfinished_message_is_freed_at_a_close(wsassembler_Assembler *assembler) {
  push(assembler, wire, put_frame(wire, BINARY, zeros, BIG));
  EXPECT(push(assembler, wire, put_frame(wire, FINAL | CLOSE, "", 0)) == wsassembler_Status_closed);
  EXPECT(delivered == 0 && bytes_in_use < IDLE_MEMORY);
}

static void a_queue_that_never_quite_drains_stays_small(wsassembler_Assembler *assembler) {
  size_t size = put_frame(wire, FINAL | PING, zeros, 125);
  for (int i = 0; i < 10000; i++) push(assembler, wire, size);
  for (int i = 0; i < 10000; i++) {
    wsassembler_Assembler_consume_output(assembler, wsassembler_Assembler_output(assembler).size - 1);
    push(assembler, wire, size);
  }
  EXPECT(wsassembler_Assembler_output(assembler).size == 128 && bytes_in_use < IDLE_MEMORY);
}

static void no_bytes_may_be_a_null_pointer(wsassembler_Assembler *assembler) {
  EXPECT(push(assembler, NULL, 0) == wsassembler_Status_open);
  wsassembler_Assembler_consume_output(assembler, 0);
  EXPECT(delivered == 0 && bytes_in_use == 0);
}

static void consuming_what_is_not_there_stops_the_call(wsassembler_Assembler *assembler) {
  // Each stop loses the assembler, which has no memory to leak yet.
  for (volatile int count = -1; count <= 1; count += 2) {
    EXPECT(wsassembler_TRY(NULL, wsassembler_Assembler_consume_output(assembler, count)) !=
           wsassembler_RETURNED);
    wsassembler_Assembler_new(0, assembler);
  }
}

static void running_out_of_memory_loses_only_that_assembler(wsassembler_Assembler *assembler) {
  size_t size = put_frame(wire, FINAL | BINARY, zeros, BIG);
  push(assembler, wire, 1000);

  // The stop frees all that's in the heap, so `lost` mustn't be dropped.
  wsassembler_Heap heap = {.limit = BIG / 2};
  wsassembler_Assembler lost;
  EXPECT(wsassembler_TRY(&heap, wsassembler_Assembler_new(BIG, &lost)) == wsassembler_RETURNED);
  EXPECT(wsassembler_TRY(&heap, push(&lost, wire, 1000)) == wsassembler_RETURNED);
  EXPECT(wsassembler_TRY(&heap, push(&lost, wire + 1000, size - 1000)) != wsassembler_RETURNED);

  push(assembler, wire + 1000, size - 1000);
  EXPECT(delivered == 1);
}

static void push_to_another(void *other, wsassembler_Kind kind, wsassembler_Bytes payload) {
  EXPECT(kind == wsassembler_Kind_binary);
  push(other, payload.data, payload.size);
}

static void a_callback_may_use_another_assembler(wsassembler_Assembler *assembler) {
  wsassembler_Assembler other;
  wsassembler_Assembler_new(100, &other);
  uint8_t inner[32];
  size_t size = put_frame(wire, FINAL | BINARY, inner, put_frame(inner, FINAL | TEXT, "hi", 2));
  wsassembler_Assembler_push(assembler, (wsassembler_Bytes){wire, size}, push_to_another, &other);
  EXPECT(delivered == 1);
  wsassembler_drop_Assembler(&other);
}

static wsassembler_Verdict send_binary(wsassembler_Assembler *assembler, uint8_t *bytes, size_t size) {
  wsassembler_Bytes payload = {bytes, size};
  return wsassembler_Assembler_send(assembler, wsassembler_Kind_binary, payload);
}

static void a_message_may_be_sent_back_and_then_reused(wsassembler_Assembler *assembler) {
  wsassembler_Bytes bytes = {wire, put_frame(wire, FINAL | BINARY, "Hi", 2)};
  wsassembler_Pushed pushed = wsassembler_Assembler_push_until_message(assembler, bytes);
  EXPECT(pushed.used == 8 && pushed.message.is_some);
  wsassembler_U8List payload = pushed.message.value.payload;
  EXPECT(send_binary(assembler, payload.data, payload.size) == wsassembler_Verdict_accepted);
  push(assembler, wire, put_frame(wire, FINAL | BINARY, "No", 2));
  EXPECT(memcmp(payload.data, "Hi", 2) == 0);
  wsassembler_drop_Pushed(&pushed);

  uint8_t buffer[] = {'A'};
  EXPECT(send_binary(assembler, buffer, 1) == wsassembler_Verdict_accepted);
  buffer[0] = 'Z';
  wsassembler_Bytes output = wsassembler_Assembler_output(assembler);
  EXPECT(output.size == 7 && memcmp(output.data, "\x82\x02Hi\x82\x01\x41", 7) == 0);
}

static void between_calls_a_backlog_holds_at_most_four_times_the_send_limit(wsassembler_Assembler *assembler) {
  for (int i = 0; i < 3; i++) EXPECT(send_binary(assembler, zeros, BIG) == wsassembler_Verdict_accepted);
  size_t held = bytes_in_use;
  EXPECT(send_binary(assembler, zeros, BIG) == wsassembler_Verdict_full && bytes_in_use == held);
  for (int i = 0; i < 1000; i++) {
    wsassembler_Assembler_consume_output(assembler, 50000);
    while (send_binary(assembler, zeros, 1000) == wsassembler_Verdict_accepted) {}
    EXPECT(bytes_in_use <= 4 * wsassembler_default_send_limit);
  }
  wsassembler_Assembler_consume_output(assembler, wsassembler_Assembler_output(assembler).size);
  EXPECT(wsassembler_Assembler_waiting_size(assembler) == 0 && bytes_in_use < IDLE_MEMORY);
}

static int64_t fill_with_lines(wsassembler_Assembler *assembler) {
  int64_t count = 0;
  while (send_binary(assembler, zeros, 120) == wsassembler_Verdict_accepted) count++;
  return count;
}

static void a_discarded_backlog_is_freed_whatever_stays(wsassembler_Assembler *assembler) {
  int64_t count = fill_with_lines(assembler);
  EXPECT(count > 34000 && bytes_in_use > 3 * BIG);
  EXPECT(wsassembler_Assembler_discard_messages(assembler) == count && bytes_in_use == 0);

  fill_with_lines(assembler);
  wsassembler_Assembler_consume_output(assembler, 1);
  wsassembler_Assembler_close(assembler, 1008, (wsassembler_Bytes){NULL, 0});
  EXPECT(wsassembler_Assembler_discard_messages(assembler) == count - 1);
  EXPECT(wsassembler_Assembler_waiting_size(assembler) == 121 + 4 && bytes_in_use < 1000);
}

static void a_discard_behind_a_begun_message_strands_no_memory(wsassembler_Assembler *assembler) {
  const size_t sizes[] = {0, 3000, 4000, 4100, 50000, BIG};
  for (size_t i = 0; i < 6 * 6; i++) {
    send_binary(assembler, zeros, sizes[i / 6]);
    wsassembler_Assembler_consume_output(assembler, 1);
    for (int round = 0; round < 10; round++) {
      send_binary(assembler, zeros, sizes[i % 6]);
      EXPECT(wsassembler_Assembler_discard_messages(assembler) == 1);
      EXPECT(bytes_in_use <= 4 * (size_t)wsassembler_Assembler_waiting_size(assembler) + 100);
    }
    wsassembler_Assembler_consume_output(assembler, wsassembler_Assembler_waiting_size(assembler));
    EXPECT(bytes_in_use <= 2 * 4096);
  }
}

static void nothing_to_send_may_be_a_null_pointer(wsassembler_Assembler *assembler) {
  wsassembler_Bytes nothing = {NULL, 0};
  EXPECT(wsassembler_Assembler_push_until_message(assembler, nothing).used == 0);
  EXPECT(send_binary(assembler, NULL, 0) == wsassembler_Verdict_accepted);
  EXPECT(wsassembler_Assembler_ping(assembler, nothing) == wsassembler_Verdict_accepted);
  EXPECT(wsassembler_Assembler_close(assembler, 1000, nothing) == wsassembler_Verdict_accepted);
  EXPECT(wsassembler_Assembler_is_ping_unanswered(assembler));
  EXPECT(wsassembler_Assembler_waiting_size(assembler) == 8);
}

static bool can_begin(int64_t fragment_size, int64_t send_limit) {
  // A new assembler has no memory to leak.
  wsassembler_Assembler made;
  return wsassembler_TRY(NULL, wsassembler_Assembler_with_settings(0, fragment_size, send_limit, &made)) ==
         wsassembler_RETURNED;
}

static void a_setting_that_is_out_of_range_stops_the_call(void) {
  const int64_t most = (int64_t)1 << 56;
  EXPECT(can_begin(1, 0) && can_begin(most, most));
  EXPECT(!can_begin(0, 0) && !can_begin(-1, 0) && !can_begin(most + 1, 0));
  EXPECT(!can_begin(1, -1) && !can_begin(1, most + 1));
}

_Static_assert(wsassembler_Status_closed == 1 && wsassembler_Status_refused == 2,
               "a daemon may have logged these numbers, or indexed a table by them");

static void run(void (*test)(wsassembler_Assembler *)) {
  wsassembler_Assembler assembler;
  wsassembler_Assembler_new((int64_t)1 << 56, &assembler);
  delivered = 0;
  test(&assembler);
  wsassembler_drop_Assembler(&assembler);
  EXPECT(bytes_in_use == 0);
}

int main(void) {
  wsassembler_use_allocator(&counting);
  run(a_declared_length_takes_no_memory);
  run(a_delivered_message_is_freed);
  run(between_calls_a_message_holds_at_most_twice_its_size);
  run(an_unfinished_message_is_freed_at_a_close);
  run(a_queue_that_never_quite_drains_stays_small);
  run(no_bytes_may_be_a_null_pointer);
  run(consuming_what_is_not_there_stops_the_call);
  run(running_out_of_memory_loses_only_that_assembler);
  run(a_callback_may_use_another_assembler);
  run(a_message_may_be_sent_back_and_then_reused);
  run(between_calls_a_backlog_holds_at_most_four_times_the_send_limit);
  run(a_discarded_backlog_is_freed_whatever_stays);
  run(a_discard_behind_a_begun_message_strands_no_memory);
  run(nothing_to_send_may_be_a_null_pointer);
  a_setting_that_is_out_of_range_stops_the_call();
}
