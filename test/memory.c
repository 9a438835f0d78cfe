// Tests that a connection never runs out of the memory that README.md asks for.
#include "counting.h"
// hosts.sh makes this from README.md's samples of C. It has `memory_for`.
#include "readme.h"

static void *allocate_for_heap(void *context, size_t size) { return (void)context, allocate(size); }
static void release_for_heap(void *context, void *block) { (void)context, release(block); }

typedef enum { LIMITED_HEAP, HEAP_WITH_ALLOCATOR, NO_HEAP, SOURCES } Source;

// The one connection that's being tested.
static wsassembler_Heap own_heap, *heap;
static wsassembler_Assembler assembler;

// Calls `wsassembler_NAME` with that heap, and fails the test if the call stops.
#define EXPECT_RETURN(name, ...) EXPECT(wsassembler_try_##name(heap, __VA_ARGS__) == wsassembler_RETURNED)

static void begin(Source source, size_t memory, size_t limit, size_t fragment_size, size_t send_limit) {
  wsassembler_Heap limited = {.limit = memory};
  wsassembler_Heap with_allocator = {.allocate = allocate_for_heap, .release = release_for_heap};
  own_heap = source == LIMITED_HEAP ? limited : with_allocator;
  heap = source == NO_HEAP ? NULL : &own_heap;
  pool_size = source == LIMITED_HEAP ? SIZE_MAX : memory;
  EXPECT_RETURN(Assembler_with_settings, limit, fragment_size, send_limit, &assembler);
}

static void end(void) {
  EXPECT_RETURN(drop_Assembler, &assembler);
  EXPECT(bytes_in_use == 0);
}

static bool send_zeros(size_t size) {
  wsassembler_Bytes payload = {zeros, size};
  wsassembler_Verdict verdict;
  EXPECT_RETURN(Assembler_send, &assembler, wsassembler_Kind_binary, payload, &verdict);
  return verdict == wsassembler_Verdict_accepted;
}

static void consume(size_t size) { EXPECT_RETURN(Assembler_consume_output, &assembler, size); }

// Pushes a frame of zeros in pieces, and returns how many messages that delivered.
static int push_zeros(uint8_t first, size_t size, size_t piece_size, bool has_callback) {
  int count = 0;
  size_t wire_size = put_frame(wire, first, zeros, size);
  for (size_t at = 0; at < wire_size; at += piece_size) {
    wsassembler_Bytes piece = {wire + at, smaller(piece_size, wire_size - at)};
    if (has_callback) {
      wsassembler_Status status;
      EXPECT_RETURN(Assembler_push, &assembler, piece, count_message, &count, &status);
    } else {
      wsassembler_Pushed pushed;
      EXPECT_RETURN(Assembler_push_until_message, &assembler, piece, &pushed);
      count += pushed.message.is_some;
      EXPECT_RETURN(drop_Pushed, &pushed);
    }
  }
  return count;
}

static void the_largest_message_fits(Source source, size_t piece_size) {
  begin(source, memory_for(BIG, 0, 0), BIG, wsassembler_default_fragment_size, wsassembler_default_send_limit);
  EXPECT(push_zeros(FINAL | BINARY, BIG, piece_size, true) == 1);
  EXPECT(push_zeros(FINAL | BINARY, BIG, piece_size, false) == 1);
  end();
}

static void a_full_backlog_fits(Source source, size_t message_size, size_t drain_size) {
  size_t send_limit = wsassembler_default_send_limit;
  begin(source, memory_for(0, send_limit, 0), BIG, wsassembler_default_fragment_size, send_limit);
  for (int round = 0; round < 1000; round++) {
    while (send_zeros(message_size)) {}
    consume(drain_size);
  }
  end();
}

// Draws a number up to `most`. It's often `most` itself, and is otherwise of any magnitude.
static size_t draw(size_t most) { return rand() % 4 == 0 ? most : rand() % ((most >> rand() % 16) + 1); }

static size_t waiting(void) { return wsassembler_Assembler_waiting_size(&assembler); }

static void push_a_message(size_t limit) {
  size_t size = draw(limit), first_size = draw(size), piece_size = 1 + size / 200 + draw(size);
  EXPECT(push_zeros(BINARY, first_size, piece_size, rand() % 2) == 0);
  EXPECT(push_zeros(FINAL | CONTINUATION, size - first_size, piece_size, rand() % 2) == 1);
}

static void add_replies(size_t reply_size) {
  wsassembler_Bytes payload = {zeros, 125 - draw(125) / 2};
  wsassembler_Verdict verdict;
  while (waiting() + 2 + payload.size <= reply_size) {
    if (rand() % 2) {
      push_zeros(FINAL | PING, payload.size, sizeof wire, true);
    } else {
      EXPECT_RETURN(Assembler_ping, &assembler, payload, &verdict);
    }
  }
}

// Each of the three sizes is often 0, so that what's allowed for one can't hide what another takes.
static void any_calls_fit(Source source, unsigned seed) {
  srand(seed);
  size_t limit = rand() % 2 * draw(BIG / 2 + rand() % (BIG / 2));
  size_t send_limit = rand() % 2 * draw(BIG / 2 + rand() % (BIG / 2));
  size_t reply_size = rand() % 2 * draw(BIG / 8 + rand() % (BIG / 8));
  begin(source, memory_for(limit, send_limit, reply_size), limit, 1 + draw(BIG), send_limit);
  for (int step = 0; step < 200; step++) {
    if (rand() % 40 == 0) push_a_message(limit);
    for (size_t size = draw(send_limit); size > send_limit / 200; size = draw(size - 1)) {
      while (send_zeros(size)) {}
    }
    add_replies(reply_size);
    // A queue holds the most after a long run of small drains.
    size_t lent = wsassembler_Assembler_output(&assembler).size;
    consume(rand() % 40 == 0 ? draw(lent) : lent / (10 + rand() % 40));
    int64_t discarded;
    if (rand() % 80 == 0) EXPECT_RETURN(Assembler_discard_messages, &assembler, &discarded);
  }
  wsassembler_Verdict verdict;
  EXPECT_RETURN(Assembler_close, &assembler, 1000, (wsassembler_Bytes){zeros, 123}, &verdict);
  end();
}

int main(void) {
  wsassembler_use_allocator(&counting);
  for (Source source = 0; source < SOURCES; source++) {
    for (unsigned seed = 1; seed <= 3000; seed++) any_calls_fit(source, seed);
    const size_t piece_sizes[] = {1000, 1460, 16384, sizeof wire};
    for (int i = 0; i < 4; i++) the_largest_message_fits(source, piece_sizes[i]);
    a_full_backlog_fits(source, 120, 50000);
    a_full_backlog_fits(source, 60000, 200000);
  }
}
