// Serves one connection of a chat daemon, and prints what the peer says. The connection is the
// socket on standard input, with its opening handshake already done. peer.py starts it that way.
#include <poll.h>
#include <stdio.h>
#include <stdlib.h>
#include <sys/socket.h>
#include <unistd.h>

#include "sockets.h"
#include "wsassembler.h"

enum {
  MAX_MESSAGE_SIZE = 1 << 20,
  // A peer that doesn't read its replies isn't read from either, which limits the queue.
  MAX_WAITING_OUTPUT = 1 << 16,
  // A peer has this long to hang up. README.md says "within about 3" to cover the room too.
  LINGER_SECONDS = 2,
};

// The library's text has no zero byte after it, and may have some inside it.
static void print_text(FILE *out, const char *prefix, wsassembler_Bytes text) {
  fputs(prefix, out);
  if (text.size > 0) fwrite(text.data, 1, text.size, out);
  fputc('\n', out);
}

static void print_message(void *context, wsassembler_Kind kind, wsassembler_Bytes payload) {
  FILE *out = context;
  if (kind == wsassembler_Kind_text) {
    print_text(out, "text: ", payload);
  } else {
    fprintf(out, "binary: %zu bytes\n", payload.size);
  }
  fflush(out);
}

// Pushes what the socket has. Returns false once the peer has stopped sending.
static bool receive(int socket, wsassembler_Assembler *assembler) {
  uint8_t bytes[1 << 14];
  ssize_t size = recv(socket, bytes, sizeof bytes, MSG_DONTWAIT);
  if (size < 0) return can_retry();
  wsassembler_Bytes received = {bytes, (size_t)size};
  wsassembler_Assembler_push(assembler, received, print_message, stdout);
  return size > 0;
}

// Writes as much of the next stretch of the queue as the socket takes.
static void drain(int socket, wsassembler_Assembler *assembler) {
  wsassembler_Bytes output = wsassembler_Assembler_output(assembler);
  ssize_t sent = send(socket, output.data, output.size, MSG_DONTWAIT | MSG_NOSIGNAL);
  if (sent >= 0) {
    wsassembler_Assembler_consume_output(assembler, sent);
  } else if (!can_retry()) {
    // The peer will get no more replies, but what it has already sent is still to be read.
    shutdown(socket, SHUT_WR);
    wsassembler_Assembler_consume_output(assembler, output.size);
  }
}

static void serve(int socket, wsassembler_Assembler *assembler) {
  bool is_reading = true;
  for (;;) {
    int64_t waiting = wsassembler_Assembler_waiting_size(assembler);
    bool is_open = wsassembler_Assembler_status(assembler).kind == wsassembler_Status_open;
    if (!(is_reading && is_open) && waiting == 0) return;

    // Input after the end adds no replies, and a peer may not read until it has written that.
    bool can_read = is_reading && (!is_open || waiting < MAX_WAITING_OUTPUT);
    struct pollfd wanted = {socket, (can_read ? POLLIN : 0) | (waiting > 0 ? POLLOUT : 0), 0};
    if (poll(&wanted, 1, -1) < 0 && !can_retry()) {
      perror("poll");
      exit(1);
    }
    if (waiting > 0) drain(socket, assembler);
    if (can_read) is_reading = receive(socket, assembler);
  }
}

// Ignores what the peer sends until it hangs up, or its time to do so is over.
static void wait_for_hang_up(int socket) {
  char ignored[1 << 14];
  struct pollfd wanted = {socket, POLLIN, 0};
  Linger linger = {0};
  while (keep_lingering(&linger, socket, LINGER_SECONDS)) {
    bool has_input = poll(&wanted, 1, LINGER_POLL_MS) > 0;
    if (has_input && recv(socket, ignored, sizeof ignored, MSG_DONTWAIT) <= 0) return;
  }
}

static void print_ending(const wsassembler_Assembler *assembler) {
  wsassembler_Status status = wsassembler_Assembler_status(assembler);
  if (status.kind == wsassembler_Status_closed) {
    wsassembler_Bytes reason = wsassembler_Assembler_close_reason(assembler);
    printf("closed: %d", status.closed);
    print_text(stdout, reason.size > 0 ? " " : "", reason);
  } else if (status.kind == wsassembler_Status_refused) {
    printf("refused: %s\n", status.refused == wsassembler_Violation_too_big ? "too big" : "invalid");
  } else {
    puts("dropped without a closing frame");
  }
}

int main(void) {
  wsassembler_Assembler assembler;
  wsassembler_Assembler_new(MAX_MESSAGE_SIZE, &assembler);
  serve(STDIN_FILENO, &assembler);
  print_ending(&assembler);
  wsassembler_drop_Assembler(&assembler);
  wait_for_hang_up(STDIN_FILENO);
}
