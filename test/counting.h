// What the C tests that count memory share.
#include <stddef.h>

#include "client.h"

enum { BIG = 1 << 20 };
static uint8_t zeros[BIG], wire[BIG + MAX_HEADER_SIZE];

// A callback whose context is the count.
static void count_message(void *count, wsassembler_Kind kind, wsassembler_Bytes payload) {
  (void)kind, (void)payload;
  ++*(int *)count;
}

// An allocator that counts the bytes in use, and refuses to exceed its pool, even for a moment. Each
// block's size is kept in front of it.
static size_t pool_size = SIZE_MAX, bytes_in_use;

static size_t block_size(void *block) { return block ? *(size_t *)((max_align_t *)block - 1) : 0; }

static void *allocate(size_t size) {
  if (bytes_in_use + size > pool_size) return NULL;
  max_align_t *start = malloc(sizeof *start + size);
  EXPECT(start);
  bytes_in_use += *(size_t *)start = size;
  return start + 1;
}

static void release(void *block) {
  bytes_in_use -= block_size(block);
  if (block) free((max_align_t *)block - 1);
}

static void *allocate_zeros(size_t size) {
  void *block = allocate(size);
  return block ? memset(block, 0, size) : NULL;
}

// This never resizes in place, which is the worst that an allocator can do.
static void *resize(void *block, size_t size) {
  void *moved = allocate(size);
  if (!moved || !block) return moved;
  memcpy(moved, block, smaller(block_size(block), size));
  release(block);
  return moved;
}

static const wsassembler_Allocator counting = {allocate, allocate_zeros, resize, release};
