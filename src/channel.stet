// The traffic on one connection: the commands that await their replies, and the replies and notices
// that go out. From its first KEEP or RESUME on, it reads ahead whenever it writes or waits, so
// that nothing holds up its ACKs.
import server/listener { Connection }
import ./feed
import ./inbox { Inbox, Input }
import ./link { Farewell, Link, max_unsent_size }
import ./matcher { Notice }
import ./outlets { Outlet }
import ./protocol
import ./registry { Attachment }

pub type Channel { link: Link, pub inbox: Inbox = Inbox(), reads_ahead: Bool = false }

pub fn Channel.new(edit connection: Connection) -> Channel {
  Channel { link: Link(edit connection) }
}

pub fn Channel.close(take self, farewell: Farewell, edit connection: Connection) {
  (take @link).close(farewell, edit connection)
}

pub fn Channel.expect_acks(edit self, name: Str, attachment: Attachment, acknowledged: Int) {
  @reads_ahead = true
  @inbox.follow(name, attachment, acknowledged)
}

// ## Reading
// A read that fails goes in the inbox too, so the connection ends in its turn.

fn parse(line: [u8]) -> Input {
  parsed = protocol.parse_command(line) catch error { return :malformed(error.reason) }
  :command(parsed else return :not_a_command)
}

pub fn Channel.mark_idle(edit self) { @link.mark_idle() }

// Waits for a line, but only until the connection has been silent for too long.
pub fn Channel.read(edit self) {
  @inbox.add(parse(@link.read_line()) catch reason { :ended(reason) })
}

// Waits for a line, or for the feed's news to make `is_done` true.
pub fn Channel.read_or(edit self, is_done: concurrent nonblocking fn() -> Bool) {
  line = @link.read_line_or(is_done) catch reason { return @inbox.add(:ended(reason)) }
  @inbox.add(parse(line else return))
}

// Takes in what has arrived, without waiting, and lets the ACKs there free their notices.
pub fn Channel.read_ahead(edit self) {
  if not @reads_ahead { return }
  if @inbox.has_room() {
    @link.receive() catch reason { @inbox.add(:ended(reason)) }
  }

  while @inbox.has_room() and @link.can_read_at_once() { @read() }

  @inbox.free_acknowledged()
}

fn Channel.can_read_ahead(self) -> Bool { @reads_ahead and @inbox.has_room() }

// Whether there's anything to answer, without waiting.
pub fn Channel.has_input(edit self) -> Bool {
  if @inbox.is_empty() { @read_ahead() }
  not @inbox.is_empty()
}

// Waits for the feed's news to make `is_done` true. Returns false if the task is canceled.
pub fn Channel.wait_until(edit self, is_done: concurrent nonblocking fn() -> Bool) -> Bool {
  @exchange()
  while @can_read_ahead() and not is_done() {
    @read_or(is_done)
    @read_ahead()
  }

  feed.news.wait_until(is_done)
}

// ## Writing

// Answers the first input in the inbox.
pub fn Channel.reply(edit self, line: Str) {
  @inbox.remove_first()
  @send("{line}\n")
}

// The text is only held back while there's more to answer.
pub fn Channel.send(edit self, text: Str) {
  @link.add(text)
  has_more = if @reads_ahead { not @inbox.is_empty() } else { @link.can_read_at_once() }
  if @link.is_full() or not has_more { @exchange() }
}

// Writes all that's been held back, and reads ahead for as long as that takes.
pub fn Channel.exchange(edit self) {
  while not @link.write_some() {
    @read_ahead()
    @link.wait_to_write(or_read: @can_read_ahead())
  }

  @read_ahead()
}

pub Channel is Outlet {
  fn add(edit self, name: Str, notice: Notice, edit unsent: Text) -> Bool {
    unsent.add(protocol.notice_text(name, notice))
    unsent.size >= max_unsent_size
  }

  fn deliver(edit self, unsent: Str) {
    if not unsent.is_empty() { @send(unsent) }
  }

  fn end_turn(edit self) { @exchange() }

  fn is_open(self) -> Bool { true }
}
