// A room that relays each message to all its peers, the sender included, and closes with 1008 any
// whose queue is full, discarding its backlog. Each argument is the number of an inherited socket,
// with its opening handshake already done. guests.py starts it that way. It ends when all the peers
// have left.
#include <poll.h>
#include <stdio.h>
#include <stdlib.h>
#include <sys/socket.h>
#include <unistd.h>

#include "sockets.h"
#include "wsassembler.h"

enum {
  // This is well under the send limit, so no message is too big to relay.
  MAX_MESSAGE_SIZE = 1 << 20,
  // Replies have no limit, so a peer isn't read from while this much waits. Messages alone never
  // reach it, so a peer that's only behind still has its pings answered.
  MAX_WAITING_OUTPUT = wsassembler_default_send_limit + (1 << 16),
  // Pongs go ahead of the closing frame, so a peer that's being closed is only given this many bytes
  // of them. Otherwise one that pings faster than it reads would never get that frame.
  MAX_LATE_REPLIES = 1 << 20,
  POLICY_VIOLATION = 1008,
  // A peer has this long to answer the closing frame and hang up.
  LINGER_SECONDS = 3,
};

typedef struct {
  int socket;
  wsassembler_Assembler assembler;
  bool has_stopped_sending;
  // How many bytes of replies it has been given since it was closed.
  int64_t late_replies;
  Linger linger;
} Peer;

typedef struct {
  Peer *peers;
  size_t count;
} Room;

static int64_t waiting(const Peer *peer) {
  return wsassembler_Assembler_waiting_size(&peer->assembler);
}

static bool is_open(const Peer *peer) {
  return wsassembler_Assembler_status(&peer->assembler).kind == wsassembler_Status_open;
}

static bool can_read(const Peer *peer) {
  return !peer->has_stopped_sending && waiting(peer) < MAX_WAITING_OUTPUT;
}

// If you give each peer a heap, send to the sender last, as README.md shows.
static void relay(Room *room, const wsassembler_Message *message) {
  wsassembler_Bytes payload = {message->payload.data, message->payload.size};
  for (size_t i = 0; i < room->count; i++) {
    wsassembler_Assembler *assembler = &room->peers[i].assembler;
    if (wsassembler_Assembler_send(assembler, message->kind, payload) == wsassembler_Verdict_full) {
      wsassembler_Assembler_discard_messages(assembler);
      wsassembler_Assembler_close(assembler, POLICY_VIOLATION, (wsassembler_Bytes){NULL, 0});
    }
  }
}

// Relays each message before the bytes after it are read.
static void push_and_relay(Room *room, Peer *peer, wsassembler_Bytes bytes) {
  for (size_t at = 0; at < bytes.size;) {
    wsassembler_Bytes rest = {bytes.data + at, bytes.size - at};
    wsassembler_Pushed pushed = wsassembler_Assembler_push_until_message(&peer->assembler, rest);
    at += pushed.used;
    if (pushed.message.is_some) relay(room, &pushed.message.value);
    wsassembler_drop_Pushed(&pushed);
  }
}

// A peer that's no longer open gives no messages, so all that this adds to its queue is replies.
static void push_and_count_replies(Room *room, Peer *peer, wsassembler_Bytes bytes) {
  int64_t was_waiting = waiting(peer);
  push_and_relay(room, peer, bytes);
  peer->late_replies += waiting(peer) - was_waiting;
}

// Reads what the socket has. Once a closed peer has had MAX_LATE_REPLIES, its input is thrown away. It
// still has to be read, since the peer may not read until it has written, and to see it hang up.
static void receive(Room *room, Peer *peer) {
  uint8_t bytes[1 << 14];
  ssize_t size = recv(peer->socket, bytes, sizeof bytes, MSG_DONTWAIT);
  if (size <= 0) {
    if (size == 0 || !can_retry()) peer->has_stopped_sending = true;
    return;
  }

  wsassembler_Bytes received = {bytes, (size_t)size};
  if (is_open(peer)) {
    push_and_relay(room, peer, received);
  } else if (peer->late_replies < MAX_LATE_REPLIES) {
    push_and_count_replies(room, peer, received);
  }
}

// Writes as much of the queue as the socket takes, a stretch at a time.
static void drain(Peer *peer) {
  while (waiting(peer) > 0) {
    wsassembler_Bytes output = wsassembler_Assembler_output(&peer->assembler);
    ssize_t sent = send(peer->socket, output.data, output.size, MSG_DONTWAIT | MSG_NOSIGNAL);
    if (sent < 0 && can_retry()) return;
    if (sent < 0) {
      // The peer will get nothing more, but what it has already sent is still to be relayed.
      shutdown(peer->socket, SHUT_WR);
      sent = output.size;
    }
    wsassembler_Assembler_consume_output(&peer->assembler, sent);
  }
}

// Returns false once all has been written, and the peer has hung up or its time to do so is over.
static bool keep_serving(Peer *peer) {
  if (waiting(peer) > 0) return true;
  if (!is_open(peer) && !keep_lingering(&peer->linger, peer->socket, LINGER_SECONDS)) return false;
  return !peer->has_stopped_sending;
}

static void serve_once(Room *room, struct pollfd *wanted) {
  for (size_t i = 0; i < room->count; i++) {
    Peer *peer = &room->peers[i];
    short events = (can_read(peer) ? POLLIN : 0) | (waiting(peer) > 0 ? POLLOUT : 0);
    wanted[i] = (struct pollfd){peer->socket, events, 0};
  }
  if (poll(wanted, room->count, LINGER_POLL_MS) < 0 && !can_retry()) {
    perror("poll");
    exit(1);
  }

  // This goes backward, so that the last peer can fill the place of one that has left.
  for (size_t i = room->count; i-- > 0;) {
    Peer *peer = &room->peers[i];
    if (wanted[i].revents != 0) {
      if (can_read(peer)) receive(room, peer);
      drain(peer);
    }
    if (!keep_serving(peer)) {
      close(peer->socket);
      wsassembler_drop_Assembler(&peer->assembler);
      *peer = room->peers[--room->count];
    }
  }
}

int main(int argc, char **argv) {
  if (argc < 2) {
    fputs("usage: room SOCKET...\n", stderr);
    return 2;
  }
  Room room = {calloc(argc - 1, sizeof(Peer)), argc - 1};
  struct pollfd *wanted = calloc(room.count, sizeof *wanted);
  if (!room.peers || !wanted) {
    perror("calloc");
    return 1;
  }
  for (size_t i = 0; i < room.count; i++) {
    room.peers[i].socket = atoi(argv[i + 1]);
    wsassembler_Assembler_new(MAX_MESSAGE_SIZE, &room.peers[i].assembler);
  }

  while (room.count > 0) serve_once(&room, wanted);
  free(wanted);
  free(room.peers);
}
