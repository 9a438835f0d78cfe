// What the C tests share.
#include <stdio.h>
#include <stdlib.h>
#include <string.h>

#include "wsassembler.h"

#define EXPECT(condition)                                             \
  do {                                                                \
    if (!(condition)) {                                               \
      fprintf(stderr, "%s:%d: %s\n", __FILE__, __LINE__, #condition); \
      exit(1);                                                        \
    }                                                                 \
  } while (0)

enum { CONTINUATION = 0, TEXT = 1, BINARY = 2, CLOSE = 8, PING = 9, PONG = 10, FINAL = 0x80 };
enum { MAX_HEADER_SIZE = 14 };

static inline size_t smaller(size_t a, size_t b) { return a < b ? a : b; }

// Writes a masked frame at `out`, and returns its size.
static size_t put_frame(uint8_t *out, uint8_t first, const void *payload, size_t size) {
  static const uint8_t mask[4] = {0x37, 0xfa, 0x21, 0x3d};
  size_t at = 0;
  int length_size = size < 126 ? 0 : size < 65536 ? 2 : 8;
  out[at++] = first;
  out[at++] = 0x80 | (length_size == 0 ? size : length_size == 2 ? 126 : 127);
  for (int i = length_size - 1; i >= 0; i--) out[at++] = (uint8_t)((uint64_t)size >> 8 * i);
  for (int i = 0; i < 4; i++) out[at++] = mask[i];
  for (size_t i = 0; i < size; i++) out[at + i] = ((const uint8_t *)payload)[i] ^ mask[i % 4];
  return at + size;
}
