// One connection's subscriptions: its ordinary ones, and the kept ones that are attached to it.
import tasks
import server/listener { Connection, EndReason }
import ./feed { Cutoff }
import ./keeper
import ./outlets { max_unsent_size }
import ./protocol { Request }
import ./registry { Attachment, Job, Kept }
import ./rota
import ./subscriber { Subscriber, SubscriptionError, current_mark }

const max_subscriptions = 32

pub type Client {
  ordinary: Subscriber,
  attached: Map<Text, Attachment> = Map(),  // by name

  // The client has been sent everything that happened before this time.
  pub readonly clock: Int = 0,
}

pub fn Client.new(interrupt: tasks.Notify) -> Client { Client { ordinary: Subscriber(interrupt) } }

pub fn Client.is_active(self) -> Bool { @ordinary.is_active() or not @attached.is_empty() }

// ## Commands

// Why the connection can't take another subscription with this name, if it can't.
fn Client.objection_to(self, name: Str) -> SubscriptionError? {
  if @ordinary.has(name) or @attached.has(name) { return :name_taken }
  if @ordinary.count() + @attached.size >= max_subscriptions { :too_many } else { none }
}

// This and `keep` return the time from which the subscription sees events.
pub fn Client.subscribe(edit self, request: Request) -> Int {
  if @objection_to(request.name) is some(error) { fail error }
  @ordinary.subscribe(request.name, request.pattern, request.limit)
  @ordinary.clock
}

pub fn Client.keep(edit self, request: Request) -> Int {
  // A keeper only ever waits for news, so that's all it takes to interrupt one.
  (reader, clock) = subscriber.add_reader(feed.news)
  attachment = Kept.keep(Job { id: reader.id, clock, request }, @objection_to(request.name))
  reader.hand_over()
  @attached[request.name] = attachment
  clock
}

pub fn Client.resume(edit self, name: Str, number: Int) {
  objection = if @attached.has(name) { none } else { @objection_to(name) }
  @attached[name] = Kept.resume(name, number, objection)
}

pub fn Client.acknowledge(self, name: Str, number: Int) {
  attachment = @attached.get(name) else fail SubscriptionError.unknown_name
  Kept.acknowledge(attachment, number)
}

// Returns the time from which the new limit applies.
pub fn Client.set_limit(edit self, name: Str, limit: Size, edit connection: Connection) -> Int {
  if @attached.has(name) { return @set_kept_limit(name, limit, edit connection) }
  time = @ordinary.set_limit(name, limit)
  @send_owed(time, edit connection)  // The ordinary subscriptions may be ahead of the kept ones.
  time
}

fn Client.set_kept_limit(edit self, name: Str, limit: Size, edit connection: Connection) -> Int {
  request = Kept.ask_limit(@attached[name], limit)
  @send_while(edit connection, _ => Kept.is_limit_pending(request))
  if Kept.limit_answer(request) is some(answer) {
    @send_owed(answer.clock, edit connection)
    if answer.refusal is some(refusal) { fail refusal }
    return answer.clock
  }

  // It has ended, or has been resumed elsewhere.
  @catch_up(edit connection)
  if not @attached.has(name) { fail SubscriptionError.unknown_name }
  @clock
}

// Returns how many partial matches ended with the subscription.
pub fn Client.unsubscribe(edit self, name: Str) -> Size {
  attachment = @attached.swap_remove(name) else return @ordinary.unsubscribe(name)
  count = Kept.remove(attachment)
  keeper.wait_until_gone(attachment.id)  // The next command may be a CLOCK that measures memory.
  count
}

// ## Sending

// Whether `send_news` has anything to do.
pub fn Client.has_news(self) -> Bool { @ordinary.has_news() or @has_kept_news() }

pub fn Client.has_kept_news(self) -> Bool { @attached.any((_, each) => Kept.has_news(each)) }

pub fn Client.has_sent(self, name: Str, number: Int) -> Bool {
  @attached.get(name) is some(attachment) and Kept.has_sent(attachment, number)
}

// Catches the ordinary subscriptions up, and then sends stored notices for one turn at most.
pub fn Client.send_news(edit self, edit connection: Connection) {
  @ordinary.catch_up(edit connection)
  if not @has_kept_news() { return }

  connection.flush()
  turn_ends = rota.wait_for_turn(weight: 1, () => true) else return @give_up()
  loop {
    for name in @attached.keys() { connection.send(@next_batch(name)) }

    if not @has_kept_news() or Clock.monotonic() >= turn_ends { return }
  }
}

fn Client.next_batch(edit self, name: Str) -> Text {
  attachment = @attached[name]
  if not Kept.is_attached(attachment) {
    @attached.swap_remove(name)
    return "DETACHED {name}\n"
  }

  var text = ""
  while text.size < max_unsent_size and Kept.send_next(attachment) is some((number, entry)) {
    text.add(protocol.entry_text(name, number, entry))
  }

  text
}

// Sends everything that has happened up to the feed's present clock.
pub fn Client.catch_up(edit self, edit connection: Connection) {
  time = current_mark().clock
  @send_news(edit connection)
  @send_owed(time, edit connection)
  @clock = time
}

// Sends whatever is left from before this time.
fn Client.send_owed(edit self, time: Int, edit connection: Connection) {
  @send_while(edit connection, client => client.is_owed(time))
}

// Waits for keepers. The ordinary subscriptions carry on meanwhile, so a slow keeper can't leave
// them behind.
fn Client.send_while(
  edit self,
  edit connection: Connection,
  is_waiting: nonblocking fn(Client) -> Bool,
) {
  while is_waiting(self) {
    connection.flush()
    if not feed.news.wait_until(() => @has_news() or not is_waiting(self)) { @give_up() }
    @send_news(edit connection)
  }
}

fn Client.is_owed(self, time: Int) -> Bool {
  @ordinary.clock < time or @attached.any((_, each) => Kept.owes(each, time))
}

// Ends a connection whose wait was canceled.
fn Client.give_up(self) {
  if @ordinary.is_dismissed() { fail Cutoff.memory }
  fail EndReason.aborted
}
