// All that the server has for one connection: its ordinary subscriptions, and its channel, to which
// kept ones are attached.
import tasks
import server/listener { Connection, EndReason }
import ./attachments { Attachments }
import ./channel { Channel }
import ./feed { Cutoff }
import ./inbox { Input }
import ./keeper
import ./limit_changes { LimitChanges }
import ./link { Farewell }
import ./protocol { Request }
import ./registry { Attachment, Job, Kept }
import ./rota
import ./subscriber { Subscriber, SubscriptionError, current_mark }

const max_subscriptions = 32

pub type Client { ordinary: Subscriber, channel: Channel }

// The client has the connection until `close` gives it back.
pub fn Client.new(edit connection: Connection, interrupt: tasks.Notify) -> Client {
  Client { ordinary: Subscriber(interrupt), channel: Channel(edit connection) }
}

pub fn Client.close(take self, farewell: Farewell, edit connection: Connection) {
  _ = take @ordinary  // A CLOCK may be waiting for its memory, and the last write can be slow.
  (take @channel).close(farewell, edit connection)
}

// ## Input and replies

// Returns when there's either input to answer or news to send.
pub fn Client.wait_for_input(edit self) {
  if not @channel.inbox.is_empty() { return @let_others_run() }

  @channel.mark_idle()
  if not @ordinary.is_active() and @channel.attachments.is_empty() {
    @channel.read()
  } else if @has_kept_news() {
    @channel.read_ahead()
  } else {
    @channel.read_until_news(_ => @ordinary.has_news())
  }
}

// The same, but it doesn't wait for the client.
pub fn Client.check_for_input(edit self) {
  if @channel.inbox.is_empty() { @channel.read_ahead() }
  if not @channel.inbox.is_empty() { @let_others_run() }
}

fn Client.let_others_run(self) {
  if not tasks.yield_now() { @give_up() }
}

// What has to be answered next. It stays the first until `reply` is called.
pub fn Client.first_input(self) -> Input? { @channel.inbox.first() }

// Carries out the first input if it's an ACK of what's been sent, and returns its number. If those
// waited for the news, a steady backlog would end up as too many unacknowledged.
pub fn Client.acknowledge_promptly(edit self) -> Int? {
  (name, number) = try @channel.inbox.first_ack()
  if not @channel.attachments.has_sent(name, number) { return none }
  @channel.acknowledge(name, number)
  number
}

// Call this during long work, so that the client's ACKs don't wait for it.
pub fn Client.read_ahead(edit self) { @channel.read_ahead() }

pub fn Client.reply(edit self, take line: Text) { @channel.reply(line) }

// ## Commands
// The clock may have moved while a line was arriving, and a reply comes after all earlier news. So
// each of these catches up.

// Why the connection can't take another subscription with this name, if it can't.
fn Client.objection_to(self, name: Str) -> SubscriptionError? {
  if @ordinary.has(name) or @channel.attachments.has(name) { return :name_taken }
  if @ordinary.count() + @channel.attachments.count() >= max_subscriptions {
    :too_many
  } else {
    none
  }
}

// This and `keep` return the time from which the subscription sees events.
pub fn Client.subscribe(edit self, request: Request) -> Int {
  @catch_up()
  if @objection_to(request.name) is some(error) { fail error }
  @ordinary.subscribe(request.name, request.pattern, request.limit)
  @ordinary.clock
}

pub fn Client.keep(edit self, request: Request) -> Int {
  @catch_up()

  // A keeper only ever waits for news, so that's all it takes to interrupt one.
  (reader, clock) = subscriber.add_reader(feed.news)
  attachment = Kept.keep(Job { id: reader.id, clock, request }, @objection_to(request.name))
  reader.hand_over()
  @channel.attach(request.name, attachment, 0)
  clock
}

pub fn Client.resume(edit self, name: Str, number: Int) {
  @catch_up()
  objection = if @channel.attachments.has(name) { none } else { @objection_to(name) }
  @channel.attach(name, Kept.resume(name, number, objection), number)
}

pub fn Client.acknowledge(edit self, name: Str, number: Int) {
  @catch_up()
  @channel.acknowledge(name, number)
}

// Returns the time from which the new limit applies.
pub fn Client.set_limit(edit self, name: Str, limit: Size) -> Int {
  @catch_up()
  if @channel.attachments.get(name) is some(attachment) {
    return @set_kept_limit(name, attachment, limit)
  }

  time = @ordinary.set_limit(name, limit)
  @send_owed(time)  // The ordinary subscriptions may be ahead of the kept ones.
  time
}

fn Client.set_kept_limit(edit self, name: Str, attachment: Attachment, limit: Size) -> Int {
  request = LimitChanges.ask(attachment, limit)
  while request.is_pending() { @wait_for_keepers(_ => not request.is_pending()) }

  if request.answer() is some(answer) {
    @send_owed(answer.clock)
    if answer.refusal is some(refusal) { fail refusal }
    return answer.clock
  }

  // It has ended, or has been resumed elsewhere.
  time = @sync()
  if not @channel.attachments.has(name) { fail SubscriptionError.unknown_name }
  time
}

// Returns how many partial matches ended with the subscription.
pub fn Client.unsubscribe(edit self, name: Str) -> Size {
  // A keeper carries on while the news is sent, so this first settles which of its notices are news
  // and which are still to be counted.
  if @channel.attachments.get(name) is some(leaving) {
    Kept.begin_leaving(leaving, current_mark().clock)
  }

  @catch_up()

  // Another connection may have resumed it meanwhile.
  attachment = @channel.attachments.get(name) else return @ordinary.unsubscribe(name)
  count = Kept.remove(attachment)
  @channel.forget(name)
  keeper.wait_until_gone(attachment.id)  // The next command may be a CLOCK that measures memory.
  count
}

// Sends everything that has happened up to the feed's present clock, and returns that time.
pub fn Client.sync(edit self) -> Int {
  time = current_mark().clock
  @send_news()
  @send_owed(time)
  time
}

// ## Sending

pub fn Client.catch_up(edit self) { _ = @sync() }

pub fn Client.has_kept_news(self) -> Bool { @channel.attachments.has_news() }

// Catches the ordinary subscriptions up, and then sends stored notices for one turn at most.
pub fn Client.send_news(edit self) {
  @ordinary.catch_up(edit @channel)
  if not @has_kept_news() { return }

  @channel.exchange()
  turn_ends = rota.wait_for_turn(weight: 1, () => true) else return @give_up()
  loop {
    @channel.send_stored()
    if not @has_kept_news() or Clock.monotonic() >= turn_ends { return }
  }
}

// Sends whatever is left from before this time.
fn Client.send_owed(edit self, time: Int) {
  while @ordinary.clock < time or @channel.attachments.owes(time) {
    @wait_for_keepers(attachments => not attachments.owes(time))
  }
}

// Waits until `is_done` or there's news, and sends any news. So the ordinary subscriptions carry
// on, and a slow keeper can't leave them behind.
fn Client.wait_for_keepers(edit self, is_done: concurrent nonblocking fn(Attachments) -> Bool) {
  is_woken = @channel.wait_for_news(attachments => @ordinary.has_news() or is_done(attachments))
  if not is_woken { @give_up() }
  @send_news()
}

// Ends a connection whose wait was canceled.
fn Client.give_up(self) {
  if @ordinary.is_dismissed() { fail Cutoff.memory }
  fail EndReason.aborted
}
