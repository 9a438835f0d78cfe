// Tests that a connection never runs out of the memory that README.md asks for.
#include <stddef.h>

#include "client.h"

static size_t memory_for(size_t max_message_size, size_t send_limit, size_t reply_size) {
  return 2 * max_message_size + 4 * send_limit + 4 * reply_size;
}

// An allocator that refuses to exceed its pool, even for a moment. Each block's size is kept in front
// of it.
static size_t pool_size, bytes_in_use;

static size_t block_size(void *block) { return block ? *(size_t *)((max_align_t *)block - 1) : 0; }

static void *allocate(size_t size) {
  if (bytes_in_use + size > pool_size) return NULL;
  max_align_t *start = malloc(sizeof *start + size);
  EXPECT(start);
  bytes_in_use += *(size_t *)start = size;
  return start + 1;
}

static void release(void *block) {
  bytes_in_use -= block_size(block);
  if (block) free((max_align_t *)block - 1);
}

static void *allocate_zeros(size_t size) {
  void *block = allocate(size);
  return block ? memset(block, 0, size) : NULL;
}

// This never resizes in place, which is the worst that an allocator can do.
static void *resize(void *block, size_t size) {
  void *moved = allocate(size);
  if (!moved || !block) return moved;
  memcpy(moved, block, block_size(block) < size ? block_size(block) : size);
  release(block);
  return moved;
}

static const wsassembler_Allocator pooled = {allocate, allocate_zeros, resize, release};

static void *allocate_for_heap(void *context, size_t size) { return (void)context, allocate(size); }
static void release_for_heap(void *context, void *block) { (void)context, release(block); }

typedef enum { LIMITED_HEAP, HEAP_WITH_ALLOCATOR, NO_HEAP, SOURCES } Source;

// The one connection that's being tested.
static wsassembler_Heap own_heap, *heap;
static wsassembler_Assembler assembler;

#define CALL(name, ...) EXPECT(wsassembler_try_##name(heap, __VA_ARGS__) == wsassembler_RETURNED)

enum { BIG = 1 << 20 };
static uint8_t zeros[BIG];

static void begin(Source source, size_t memory, size_t limit, size_t fragment_size, size_t send_limit) {
  wsassembler_Heap limited = {.limit = memory};
  wsassembler_Heap with_allocator = {.allocate = allocate_for_heap, .release = release_for_heap};
  own_heap = source == LIMITED_HEAP ? limited : with_allocator;
  heap = source == NO_HEAP ? NULL : &own_heap;
  pool_size = source == LIMITED_HEAP ? SIZE_MAX : memory;
  CALL(Assembler_with_settings, limit, fragment_size, send_limit, &assembler);
}

static void end(void) {
  CALL(drop_Assembler, &assembler);
  EXPECT(bytes_in_use == 0);
}

static bool send_zeros(size_t size) {
  wsassembler_Bytes payload = {zeros, size};
  wsassembler_Verdict verdict;
  CALL(Assembler_send, &assembler, wsassembler_Kind_binary, payload, &verdict);
  return verdict == wsassembler_Verdict_accepted;
}

static void consume(size_t size) { CALL(Assembler_consume_output, &assembler, size); }

static void a_full_backlog_fits(Source source, size_t message_size, size_t drain_size) {
  size_t send_limit = wsassembler_default_send_limit;
  begin(source, memory_for(0, send_limit, 0), BIG, wsassembler_default_fragment_size, send_limit);
  for (int round = 0; round < 1000; round++) {
    while (send_zeros(message_size)) {}
    consume(drain_size);
  }
  end();
}

int main(void) {
  wsassembler_use_allocator(&pooled);
  for (Source source = 0; source < SOURCES; source++) {
    a_full_backlog_fits(source, 120, 50000);
    a_full_backlog_fits(source, 60000, 200000);
  }
}
