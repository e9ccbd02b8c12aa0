// A connection's socket, from which lines are read and to which text is written. Writing goes in
// steps, so that the caller can act on input while the socket is full. The listener's own writes
// don't allow that.
import net { Net }
import tasks
import server/listener { Connection, EndReason }
import ./feed
import ./protocol { max_line_size }

pub const idle_timeout = 60s
pub const write_timeout = 60s

// A client's system reports its reading late, and in steps, so it's given a little longer.
const reading_allowance = 4s

// Nothing wakes a waiting task until much has been read, so it looks for itself this often.
const progress_interval = 1s

// How much text is collected for one write.
pub const max_unsent_size = 16 << 10

// Either the broker gives its reason in a BYE, or the listener is told why the connection ended.
pub type Farewell = goodbye(reason: Text) | ended(EndReason)

// How many bytes the client's system had taken when the socket was last full, and since when.
type Progress { delivered: Int, since: MonotonicTime }

pub type Link {
  connection: Connection,
  max_stall: Duration,  // how long output may wait for a client that reads nothing
  has_peer_closed: Bool = false,
  unsent: Text = "",
  written: Size = 0,  // how much of `unsent` the socket has taken
  progress: Progress? = none,
}

// An outlet has to own what it writes to. So this takes the connection, and leaves a stand-in until
// `close` gives it back.
pub fn Link.new(
  edit connection: Connection,
  max_stall: Duration = write_timeout + reading_allowance,
) -> Link {
  stand_in = listener.wrap_outgoing(connection.socket, forever)
  Link { connection: replace(edit connection, stand_in), max_stall }
}

pub fn Link.close(take self, farewell: Farewell, edit connection: Connection) {
  swap(edit connection, edit @connection)
  if farewell is :ended(:aborted) { fail EndReason.aborted }  // It may be partway through a write.
  if farewell is :goodbye(reason) { @add("BYE {reason}\n") }
  while not @write_some() { @wait_to_write(or_read: false) }

  if farewell is :ended(reason) {
    connection.mark_idle()
    fail reason
  }
}

// ## Reading

pub fn Link.mark_idle(edit self) { @connection.mark_idle() }

// Waits for a line from a client that has no subscriptions.
pub fn Link.read_line(edit self) -> List<u8> {
  @connection.idle_timeout = idle_timeout
  @connection.read_line(max_line_size)
}

// Waits for a line, or for the feed's news to make `is_done` true.
pub fn Link.read_line_or(edit self, is_done: concurrent nonblocking fn() -> Bool) -> List<u8>? {
  // A subscriber may only listen. TCP keepalive drops a dead one.
  @connection.idle_timeout = forever
  @connection.read_line_or(max_line_size, feed.news, is_done)
}

// Buffers what has arrived, without waiting.
pub fn Link.receive(edit self) {
  if @connection.wait_for(feed.news, 0s, () => false) is :peer_closed { @has_peer_closed = true }
}

// Whether a read would return a line, or fail, without waiting.
pub fn Link.can_read_at_once(self) -> Bool {
  buffered = @connection.buffered()
  @has_peer_closed or buffered.size >= max_line_size + "\r\n".size or buffered.has('\n')
}

// ## Writing

// Nothing is written until `write_some` is called.
pub fn Link.add(edit self, take text: Text) {
  if @unsent.is_empty() { @unsent = text } else { @unsent.add(text) }
}

pub fn Link.is_full(self) -> Bool { @unsent.size >= max_unsent_size }

// Writes as much as the socket has room for, without waiting. Returns true if nothing is left.
pub fn Link.write_some(edit self) -> Bool {
  if @unsent.is_empty() { return true }
  :sent(count) =
    Net.write_some(@connection.socket, @unsent.bytes[@written..]) else fail EndReason.aborted
  @written += count
  if @written < @unsent.size { return false }

  @unsent = ""
  @written = 0
  true
}

// Returns when it's worth trying to write again, or with `or_read`, sooner if input arrives. It
// fails if the client has stopped reading.
pub fn Link.wait_to_write(edit self, or_read: Bool) {
  time_left = @max_stall - @time_stalled()
  if time_left <= 0s or not tasks.may_wait() { fail EndReason.aborted }

  socket = @connection.socket
  to_read: List<net.ConnId> = if or_read { [socket] } else { [] }
  timeout = min(time_left, progress_interval)
  _ = tasks.limit_waits(timeout, () => Net.wait_for_any(to_read, [socket]))
}

// How long the client's system has taken nothing. That a write succeeds is no sign of reading,
// since a full socket can gain room by itself.
fn Link.time_stalled(edit self) -> Duration {
  (socket, now) = (@connection.socket, Clock.monotonic())
  delivered = Net.bytes_written(socket) - Net.unacked_bytes(socket)
  if @progress is some(last) and last.delivered == delivered { return now - last.since }

  @progress = Progress { delivered, since: now }
  0s
}
