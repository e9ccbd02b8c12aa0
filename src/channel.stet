// The traffic on one connection: the commands that await their replies, and the replies and notices
// that go out. From its first KEEP or RESUME on, it reads ahead whenever it writes or waits, so
// that nothing holds up its ACKs.
import server/listener { Connection }
import ./attachments { Attachments }
import ./feed
import ./inbox { Inbox, Input }
import ./link { Farewell, Link, max_unsent_size }
import ./matcher { Notice }
import ./outlets { Outlet }
import ./protocol
import ./registry { Attachment }

pub type Channel {
  link: Link,
  pub readonly inbox: Inbox = Inbox(),
  pub readonly attachments: Attachments = Attachments(),
  reads_ahead: Bool = false,
  notices: Text = "",  // of the ordinary subscriptions, which are collected into larger writes
}

pub fn Channel.new(edit connection: Connection) -> Channel {
  Channel { link: Link(edit connection) }
}

pub fn Channel.close(take self, farewell: Farewell, edit connection: Connection) {
  (take @link).close(farewell, edit connection)
}

// ## Kept subscriptions

pub fn Channel.attach(edit self, name: Str, attachment: Attachment, acknowledged: Int) {
  @reads_ahead = true
  @attachments.add(name, attachment, acknowledged)
}

pub fn Channel.forget(edit self, name: Str) { @attachments.remove(name) }

pub fn Channel.acknowledge(edit self, name: Str, number: Int) {
  @attachments.acknowledge(name, number)
}

// Sends a batch of each one's stored notices.
pub fn Channel.send_stored(edit self) {
  for name in @attachments.names() { @send(@attachments.next_batch(name)) }
}

// ## Reading
// A read that fails goes in the inbox too, so the connection ends in its turn.

fn parse(line: [u8]) -> Input {
  parsed = protocol.parse_command(line) catch error { return :malformed(error.reason) }
  :command(parsed else return :not_a_command)
}

pub fn Channel.mark_idle(edit self) { @link.mark_idle() }

// Waits for a line, but only until the connection has been silent for too long.
pub fn Channel.read(edit self) {
  @inbox.add(parse(@link.read_line()) catch reason { :ended(reason) })
}

// Waits for a line, or for a kept subscription's news, or for the feed's news to make `is_done`
// true.
pub fn Channel.read_until_news(edit self, is_done: concurrent nonblocking fn(Attachments) -> Bool) {
  line = @link.read_line_or(() => @attachments.has_news() or is_done(@attachments)) catch reason {
    return @inbox.add(:ended(reason))
  }

  @inbox.add(parse(line else return))
}

// Takes in what has arrived, without waiting, and lets the ACKs there free their notices.
pub fn Channel.read_ahead(edit self) {
  if not @reads_ahead { return }
  if @can_read_ahead() {
    @link.receive() catch reason { @inbox.add(:ended(reason)) }
  }

  while @can_read_ahead() and @link.can_read_at_once() { @read() }

  @attachments.free_acknowledged(@inbox)
}

fn Channel.can_read_ahead(self) -> Bool {
  @reads_ahead and @inbox.has_room(() => @attachments.unanswered())
}

// Waits for the same news, however many lines come first. Returns false if the task is canceled.
pub fn Channel.wait_for_news(
  edit self,
  is_done: concurrent nonblocking fn(Attachments) -> Bool,
) -> Bool {
  @exchange()
  while @can_read_ahead() and not (@attachments.has_news() or is_done(@attachments)) {
    @read_until_news(is_done)
    @read_ahead()
  }

  feed.news.wait_until(() => @attachments.has_news() or is_done(@attachments))
}

// ## Writing

// Answers the first input in the inbox.
pub fn Channel.reply(edit self, take line: Text) {
  @inbox.remove_first()
  line.push('\n')
  @send(line)
}

// The text is only held back while there's more to answer.
fn Channel.send(edit self, take text: Text) {
  @link.add(text)
  has_more = if @reads_ahead { not @inbox.is_empty() } else { @link.can_read_at_once() }
  if @link.is_full() or not has_more { @exchange() }
}

// Writes all that's been held back, and reads ahead for as long as that takes.
pub fn Channel.exchange(edit self) {
  while not @link.write_some() {
    @read_ahead()
    @link.wait_to_write(or_read: @can_read_ahead())
  }

  @read_ahead()
}

pub Channel is Outlet {
  fn add(edit self, name: Str, notice: Notice) -> Bool {
    @notices.add(protocol.notice_text(name, notice))
    @notices.size >= max_unsent_size
  }

  fn make_room(edit self) {
    if not @notices.is_empty() { @send(replace(edit @notices, "")) }
  }

  fn end_turn(edit self) { @exchange() }

  fn is_open(self) -> Bool { true }
}
