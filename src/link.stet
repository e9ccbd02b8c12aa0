// A connection's input and output. From its first KEEP or RESUME on, it reads ahead whenever it
// writes or waits, so that nothing holds up its ACKs.
import net { Net }
import tasks
import server/listener { Connection, EndReason }
import ./feed
import ./inbox { Inbox, Input }
import ./matcher { Notice }
import ./outlets { Outlet }
import ./protocol { max_line_size }
import ./registry { Attachment }
import ./talk

pub const max_unsent_size = 16 << 10

pub type Link {
  connection: Connection,
  pub inbox: Inbox = Inbox(),
  reads_ahead: Bool = false,
  has_peer_closed: Bool = false,
  unsent: Text = "",  // It's only held back while there's more to answer.
}

// An outlet has to own what it writes to. So the link takes the connection while `use` runs, and
// leaves a stand-in.
pub fn with_link(edit connection: Connection, use: fn(edit Link) fails EndReason) {
  stand_in = listener.wrap_outgoing(connection.socket, forever)
  var link = Link { connection: replace(edit connection, stand_in) }
  var ending: EndReason? = none
  use(edit link) catch reason { ending = reason }
  swap(edit connection, edit link.connection)
  if ending is some(reason) { fail reason }
}

pub fn Link.expect_acks(edit self, name: Str, attachment: Attachment, acknowledged: Int) {
  @reads_ahead = true
  @inbox.follow(name, attachment, acknowledged)
}

// ## Reading

fn parse(line: [u8]) -> Input {
  parsed = protocol.parse_command(line) catch error { return :malformed(error.reason) }
  :command(parsed else return :not_a_command)
}

pub fn Link.mark_idle(edit self) { @connection.mark_idle() }

// Waits for a line from a client that has no subscriptions.
pub fn Link.read(edit self) {
  @connection.idle_timeout = talk.options.idle_timeout
  @inbox.add(parse(@connection.read_line(max_line_size)))
}

// Waits for a line, or for the feed's news to make `is_done` true.
pub fn Link.read_or(edit self, is_done: concurrent nonblocking fn() -> Bool) {
  // A subscriber may only listen. TCP keepalive drops a dead one.
  @connection.idle_timeout = forever
  line = @connection.read_line_or(max_line_size, feed.news, is_done) else return
  @inbox.add(parse(line))
}

// Takes in what has arrived, without waiting.
pub fn Link.read_ahead(edit self) {
  if not @reads_ahead { return }
  @read_arrived() catch reason { @inbox.add(:ended(reason)) }
  @inbox.free_acknowledged()
}

fn Link.read_arrived(edit self) {
  if @inbox.has_room() and @connection.wait_for(feed.news, 0s, () => false) is :peer_closed {
    @has_peer_closed = true
  }

  while @inbox.has_room() and @can_read_at_once() {
    @inbox.add(parse(@connection.read_line(max_line_size)))
  }
}

// Whether a read would return a line, or fail, without waiting.
fn Link.can_read_at_once(self) -> Bool {
  buffered = @connection.buffered()
  @has_peer_closed or buffered.size >= max_line_size + "\r\n".size or buffered.has('\n')
}

// Whether there's anything to answer, without waiting.
pub fn Link.has_input(edit self) -> Bool {
  if @inbox.is_empty() { @read_ahead() }
  not @inbox.is_empty()
}

// Waits for the feed's news to make `is_done` true. Returns false if the task is canceled.
pub fn Link.wait_until(edit self, is_done: concurrent nonblocking fn() -> Bool) -> Bool {
  @flush()
  while @reads_ahead and @inbox.has_room() and not is_done() {
    @read_or(is_done) catch reason { @inbox.add(:ended(reason)) }
    @read_ahead()
  }

  feed.news.wait_until(is_done)
}

// ## Writing

// Answers the first input in the inbox.
pub fn Link.reply(edit self, line: Str) {
  @inbox.remove_first()
  @send("{line}\n")
}

pub fn Link.send(edit self, text: Str) {
  if not @reads_ahead { return @connection.send(text) }
  @unsent.add(text)
  if @unsent.size >= max_unsent_size or @inbox.is_empty() { @flush() }
}

pub fn Link.say_goodbye(edit self, reason: Str) { @connection.send("{@unsent}BYE {reason}\n") }

pub fn Link.flush(edit self) {
  @connection.flush()

  // The connection's own writes would act on no ACK while they waited.
  text = replace(edit @unsent, "")
  var written = 0, deadline = Clock.monotonic() + talk.options.write_timeout
  while written < text.size {
    :sent(count) =
      Net.write_some(@connection.socket, text.bytes[written..]) else fail EndReason.aborted
    written += count
    if count > 0 { deadline = Clock.monotonic() + talk.options.write_timeout }
    if written < text.size { @wait_to_write(deadline) }
  }

  @read_ahead()
}

// Returns when there may be room, or sooner if input arrives.
fn Link.wait_to_write(edit self, deadline: MonotonicTime) {
  @read_ahead()
  (socket, time_left) = (@connection.socket, deadline - Clock.monotonic())
  if time_left <= 0s or not tasks.may_wait() { fail EndReason.aborted }

  to_read: List<net.ConnId> = if @inbox.has_room() { [socket] } else { [] }
  _ = tasks.limit_waits(time_left, () => Net.wait_for_any(to_read, [socket]))
}

pub Link is Outlet {
  fn add(edit self, name: Str, notice: Notice, edit unsent: Text) -> Bool {
    unsent.add(protocol.notice_text(name, notice))
    unsent.size >= max_unsent_size
  }

  fn deliver(edit self, unsent: Str) {
    if not unsent.is_empty() { @send(unsent) }
  }

  fn end_turn(edit self) { @flush() }

  fn is_open(self) -> Bool { true }
}
