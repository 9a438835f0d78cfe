// Tests that a daemon that does as README.md says never uses freed memory.
#include <stddef.h>
#include <sys/mman.h>

#include "client.h"
// hosts.sh makes this from README.md's samples of C. It has `Peer`, `relay` and `take_output`.
#include "readme.h"

// Each bit says whether to refuse one of the coming allocations, starting with the lowest.
static uint64_t refusals;

// Each block has pages of its own, which are never reused. So any use of it once it's freed, or a
// second free, ends the test with SIGSEGV.
static void *allocate(void *context, size_t size) {
  (void)context;
  bool is_refused = refusals & 1;
  refusals >>= 1;
  if (is_refused) return NULL;

  size += sizeof(max_align_t);
  max_align_t *start = mmap(NULL, size, PROT_READ | PROT_WRITE, MAP_PRIVATE | MAP_ANONYMOUS, -1, 0);
  EXPECT(start != MAP_FAILED);
  *(size_t *)start = size;
  return start + 1;
}

static void release(void *context, void *block) {
  (void)context;
  max_align_t *start = (max_align_t *)block - 1;
  int flags = MAP_PRIVATE | MAP_ANONYMOUS | MAP_FIXED;
  EXPECT(mmap(start, *(size_t *)start, PROT_NONE, flags, -1, 0) == start);
}

enum { MAX_SIZE = 16384 };
static uint8_t filler[MAX_SIZE], wire[MAX_SIZE + MAX_HEADER_SIZE];

// Makes a call with the peer's heap, and notes whether that lost its assembler.
#define ATTEMPT(peer, ...) \
  (void)((peer)->is_lost = wsassembler_TRY(&(peer)->heap, __VA_ARGS__) != wsassembler_RETURNED)

// The same, but it fails the test if the call stops.
#define EXPECT_RETURN(peer, ...) \
  do {                           \
    ATTEMPT(peer, __VA_ARGS__);  \
    EXPECT(!(peer)->is_lost);    \
  } while (0)

static void join(Peer *peer) {
  *peer = (Peer){.heap = {.allocate = allocate, .release = release}};
  EXPECT_RETURN(peer, wsassembler_Assembler_new(MAX_SIZE, &peer->assembler));
}

static void leave(Peer *peer) {
  ATTEMPT(peer, wsassembler_drop_Assembler(&peer->assembler));
  EXPECT(peer->heap.size == 0);
}

// Has the sender's peer send this much filler, and relays that unless the push loses the sender.
static bool say(Peer *peers, size_t count, Peer *sender, size_t size) {
  wsassembler_Bytes bytes = {wire, put_frame(wire, FINAL | BINARY, filler, size)};
  wsassembler_Pushed pushed;
  ATTEMPT(sender, pushed = wsassembler_Assembler_push_until_message(&sender->assembler, bytes));
  if (sender->is_lost) return false;
  EXPECT(pushed.message.is_some);
  relay(peers, count, sender, &pushed);
  return true;
}

static void a_message_is_relayed_whole_though_its_senders_heap_runs_out(void) {
  Peer peers[2], *a = &peers[0], *b = &peers[1];
  join(a), join(b);
  a->heap.limit = 1 << 20;
  while (!a->is_lost) {
    EXPECT(say(peers, 2, a, 1000));
    wsassembler_Bytes output = wsassembler_Assembler_output(&b->assembler);
    EXPECT(output.size == 1004 && memcmp(output.data, "\x82\x7e\x03\xe8", 4) == 0);
    EXPECT(memcmp(output.data + 4, filler, 1000) == 0);
    EXPECT_RETURN(b, wsassembler_Assembler_consume_output(&b->assembler, 1004));
  }
  leave(a), leave(b);
}

// Expects each peer that is left to get every message whole.
static bool relaying_loses_a_peer(size_t size, uint64_t failures) {
  enum { COUNT = 3, ROUNDS = 6 };
  Peer peers[COUNT];
  for (int i = 0; i < COUNT; i++) join(&peers[i]);
  refusals = failures;
  size_t said = 0;
  for (int round = 0; round < ROUNDS; round++) {
    Peer *sender = &peers[round % COUNT];
    if (!sender->is_lost) said += say(peers, COUNT, sender, size);
  }
  refusals = 0;

  int lost = 0;
  size_t header_size = size < 126 ? 2 : 4, frame_size = header_size + size;
  for (int i = 0; i < COUNT; i++) {
    lost += peers[i].is_lost;
    if (!peers[i].is_lost) {
      wsassembler_Bytes output = wsassembler_Assembler_output(&peers[i].assembler);
      EXPECT(output.size == said * frame_size);
      for (size_t at = 0; at < output.size; at += frame_size) {
        EXPECT(memcmp(output.data + at + header_size, filler, size) == 0);
      }
    }
    leave(&peers[i]);
  }
  EXPECT(lost <= __builtin_popcountll(failures));
  return lost > 0;
}

// Every pair of allocations fails in turn, in any peer's push or send.
static void every_peer_that_is_left_gets_every_message_whichever_heaps_run_out(void) {
  const size_t sizes[] = {1, 60, 1000, MAX_SIZE};
  for (int i = 0; i < 4; i++) {
    for (int last = 0; relaying_loses_a_peer(sizes[i], 1ull << last); last++) {
      EXPECT(last < 63);
      for (int first = 0; first < last; first++) {
        EXPECT(relaying_loses_a_peer(sizes[i], 1ull << first | 1ull << last));
      }
    }
  }
}

// A write that has begun, and what the peer has had from those that have finished.
typedef struct {
  uint8_t pending[MAX_SIZE], written[1 << 20];
  size_t pending_size, written_size;
} Writer;

static void begin_write(Peer *peer, Writer *writer, size_t most) {
  EXPECT_RETURN(peer, writer->pending_size = take_output(&peer->assembler, writer->pending, most));
}

static void finish_write(Writer *writer) {
  memcpy(writer->written + writer->written_size, writer->pending, writer->pending_size);
  writer->written_size += writer->pending_size;
  writer->pending_size = 0;
}

static void a_write_may_finish_after_a_send(void) {
  static Writer writer;
  Peer peer;
  join(&peer);
  wsassembler_Bytes hello = {(const uint8_t *)"Hello, world", 12}, more = {filler, 200};
  EXPECT_RETURN(&peer, wsassembler_Assembler_send(&peer.assembler, wsassembler_Kind_text, hello));
  begin_write(&peer, &writer, MAX_SIZE);
  EXPECT_RETURN(&peer, wsassembler_Assembler_send(&peer.assembler, wsassembler_Kind_binary, more));
  finish_write(&writer);
  begin_write(&peer, &writer, MAX_SIZE);
  finish_write(&writer);

  EXPECT(writer.written_size == 18 + 200 && memcmp(writer.written + 18, filler, 200) == 0);
  EXPECT(memcmp(writer.written, "\x81\x0cHello, world\x82\x7e\x00\xc8", 18) == 0);
  leave(&peer);
}

typedef enum { SEND, OWN_CLOSE, OWN_PING, DISCARD, PUSH, PUSH_UNTIL_MESSAGE, CHANGES } Change;

static void ignore(void *context, wsassembler_Kind kind, wsassembler_Bytes payload) {
  (void)context, (void)kind, (void)payload;
}

static void make_change(wsassembler_Assembler *assembler, Change change, size_t size) {
  wsassembler_Bytes message = {filler, size}, control = {filler, size % 124};
  wsassembler_Bytes ping = {wire, put_frame(wire, FINAL | PING, control.data, control.size)};
  if (change == SEND) wsassembler_Assembler_send(assembler, wsassembler_Kind_binary, message);
  if (change == OWN_CLOSE) wsassembler_Assembler_close(assembler, 1000, control);
  if (change == OWN_PING) wsassembler_Assembler_ping(assembler, control);
  if (change == DISCARD) wsassembler_Assembler_discard_messages(assembler);
  if (change == PUSH) wsassembler_Assembler_push(assembler, ping, ignore, NULL);
  if (change == PUSH_UNTIL_MESSAGE) wsassembler_Assembler_push_until_message(assembler, ping);
}

static void change_peer(Peer *peer, Change change, size_t size) {
  EXPECT_RETURN(peer, make_change(&peer->assembler, change, size));
}

// Two daemons make the same calls, and one's writes finish at once.
static void late_writes_give_the_peer_the_same_bytes(unsigned seed) {
  static Writer late_writer, prompt_writer;
  late_writer.written_size = prompt_writer.written_size = 0;
  Peer late, prompt;
  join(&late), join(&prompt);
  srand(seed);
  for (int step = 0; step < 40; step++) {
    size_t size = rand() % (MAX_SIZE >> rand() % 12);
    if (rand() % 3 == 0) {
      finish_write(&late_writer);
      begin_write(&late, &late_writer, size);
      begin_write(&prompt, &prompt_writer, size);
      finish_write(&prompt_writer);
    }
    Change change = rand() % 2 ? SEND : rand() % CHANGES;
    change_peer(&late, change, size);
    change_peer(&prompt, change, size);
  }
  finish_write(&late_writer);

  EXPECT(late_writer.written_size == prompt_writer.written_size);
  EXPECT(memcmp(late_writer.written, prompt_writer.written, late_writer.written_size) == 0);
  leave(&late), leave(&prompt);
}

static void a_loan_outlasts_every_call_that_does_not_change_its_assembler(void) {
  Peer peer, other;
  join(&peer), join(&other);
  wsassembler_Assembler *assembler = &peer.assembler;
  wsassembler_Bytes message = {wire, put_frame(wire, FINAL | TEXT, "Hi", 2)};
  wsassembler_Pushed pushed;
  EXPECT_RETURN(&peer, pushed = wsassembler_Assembler_push_until_message(assembler, message));
  wsassembler_Bytes closing = {wire, put_frame(wire, FINAL | CLOSE, "\x03\xe8" "bye", 5)};
  EXPECT_RETURN(&peer, wsassembler_Assembler_push(assembler, closing, ignore, NULL));

  wsassembler_Bytes output = wsassembler_Assembler_output(assembler);
  wsassembler_Bytes reason = wsassembler_Assembler_close_reason(assembler);
  EXPECT(wsassembler_Assembler_output(assembler).size == 4);
  EXPECT(wsassembler_Assembler_close_reason(assembler).size == 3);
  EXPECT(wsassembler_Assembler_waiting_size(assembler) == 4);
  EXPECT(wsassembler_Assembler_status(assembler).closed == 1000);
  EXPECT(!wsassembler_Assembler_is_ping_unanswered(assembler));
  EXPECT_RETURN(&peer, wsassembler_drop_Pushed(&pushed));
  refusals = 1;
  ATTEMPT(&other, wsassembler_Assembler_send(&other.assembler, wsassembler_Kind_text, reason));
  EXPECT(other.is_lost);

  EXPECT(memcmp(output.data, "\x88\x02\x03\xe8", 4) == 0 && memcmp(reason.data, "bye", 3) == 0);
  leave(&peer), leave(&other);
}

int main(void) {
  memset(filler, 0x6d, sizeof filler);
  a_message_is_relayed_whole_though_its_senders_heap_runs_out();
  every_peer_that_is_left_gets_every_message_whichever_heaps_run_out();
  a_loan_outlasts_every_call_that_does_not_change_its_assembler();
  for (unsigned seed = 1; seed <= 2000; seed++) late_writes_give_the_peer_the_same_bytes(seed);
  a_write_may_finish_after_a_send();
}
