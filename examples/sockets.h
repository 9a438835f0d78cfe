// What both examples need of a socket: which errors end a connection, and when it may be closed.
#include <errno.h>
#include <stdbool.h>
#include <sys/ioctl.h>
#include <sys/socket.h>
#include <time.h>

// How long to sleep in `poll` at most, so that `keep_lingering` is called often enough.
enum { LINGER_POLL_MS = 1000 };

// The wait for a peer to hang up, once all has been written to it. It starts as zeros.
typedef struct {
  bool has_begun;
  time_t deadline;
} Linger;

// Any other error from a socket is the end of that connection. A peer can cause one just by hanging
// up, so it mustn't end the daemon.
static inline bool can_retry(void) { return errno == EAGAIN || errno == EWOULDBLOCK || errno == EINTR; }

// True until the peer's system has acknowledged all that was written. Only Linux answers this.
static inline bool is_delivering(int socket) {
  int size;
  return ioctl(socket, TIOCOUTQ, &size) == 0 && size > 0;
}

// Returns false once it's time to drop a peer that hasn't hung up. The first call hangs up our side.
//
// Input to a closed socket resets it, and the peer loses all that's still on its way. So the peer's
// seconds only run once the closing frame has reached it. They're whole seconds, which are looked at
// once a second, so the wait may be up to a second shorter or longer.
static inline bool keep_lingering(Linger *linger, int socket, int seconds) {
  if (!linger->has_begun) shutdown(socket, SHUT_WR);
  if (!linger->has_begun || is_delivering(socket)) linger->deadline = time(NULL) + seconds;
  linger->has_begun = true;
  return time(NULL) < linger->deadline;
}
