// One connection's subscriptions: its ordinary ones, and the kept ones that are attached to it.
import tasks
import server/listener { EndReason }
import ./channel { Channel }
import ./feed { Cutoff }
import ./keeper
import ./link { max_unsent_size }
import ./protocol { Request }
import ./registry { Attachment, Job, Kept }
import ./rota
import ./subscriber { Subscriber, SubscriptionError, current_mark }

const max_subscriptions = 32

pub type Client {
  ordinary: Subscriber,
  attached: Map<Text, Attachment> = Map(),  // by name

  // The client has been sent everything that happened before this time.
  pub readonly clock: Int = 0,
}

pub fn Client.new(interrupt: tasks.Notify) -> Client { Client { ordinary: Subscriber(interrupt) } }

pub fn Client.is_active(self) -> Bool { @ordinary.is_active() or not @attached.is_empty() }

// ## Commands

// Why the connection can't take another subscription with this name, if it can't.
fn Client.objection_to(self, name: Str) -> SubscriptionError? {
  if @ordinary.has(name) or @attached.has(name) { return :name_taken }
  if @ordinary.count() + @attached.size >= max_subscriptions { :too_many } else { none }
}

// This and `keep` return the time from which the subscription sees events.
pub fn Client.subscribe(edit self, request: Request) -> Int {
  if @objection_to(request.name) is some(error) { fail error }
  @ordinary.subscribe(request.name, request.pattern, request.limit)
  @ordinary.clock
}

pub fn Client.keep(edit self, request: Request, edit channel: Channel) -> Int {
  // A keeper only ever waits for news, so that's all it takes to interrupt one.
  (reader, clock) = subscriber.add_reader(feed.news)
  attachment = Kept.keep(Job { id: reader.id, clock, request }, @objection_to(request.name))
  reader.hand_over()
  @attached[request.name] = attachment
  channel.expect_acks(request.name, attachment, 0)
  clock
}

pub fn Client.resume(edit self, name: Str, number: Int, edit channel: Channel) {
  objection = if @attached.has(name) { none } else { @objection_to(name) }
  @attached[name] = Kept.resume(name, number, objection)
  channel.expect_acks(name, @attached[name], number)
}

// Returns the time from which the new limit applies.
pub fn Client.set_limit(edit self, name: Str, limit: Size, edit channel: Channel) -> Int {
  if @attached.has(name) { return @set_kept_limit(name, limit, edit channel) }
  time = @ordinary.set_limit(name, limit)
  @send_owed(time, edit channel)  // The ordinary subscriptions may be ahead of the kept ones.
  time
}

fn Client.set_kept_limit(edit self, name: Str, limit: Size, edit channel: Channel) -> Int {
  request = Kept.ask_limit(@attached[name], limit)
  @send_while(edit channel, _ => Kept.is_limit_pending(request))
  if Kept.limit_answer(request) is some(answer) {
    @send_owed(answer.clock, edit channel)
    if answer.refusal is some(refusal) { fail refusal }
    return answer.clock
  }

  // It has ended, or has been resumed elsewhere.
  @catch_up(edit channel)
  if not @attached.has(name) { fail SubscriptionError.unknown_name }
  @clock
}

// Call this, and then `catch_up`, before `unsubscribe`.
pub fn Client.begin_unsubscribing(self, name: Str) {
  if @attached.get(name) is some(attachment) {
    Kept.begin_leaving(attachment, current_mark().clock)
  }
}

// Returns how many partial matches ended with the subscription.
pub fn Client.unsubscribe(edit self, name: Str, edit channel: Channel) -> Size {
  attachment = @attached.swap_remove(name) else return @ordinary.unsubscribe(name)
  count = Kept.remove(attachment)
  channel.inbox.forget(name)
  keeper.wait_until_gone(attachment.id)  // The next command may be a CLOCK that measures memory.
  count
}

// ## Sending

// Whether `send_news` has anything to do.
pub fn Client.has_news(self) -> Bool { @ordinary.has_news() or @has_kept_news() }

pub fn Client.has_kept_news(self) -> Bool { @attached.any((_, each) => Kept.has_news(each)) }

pub fn Client.has_sent(self, name: Str, number: Int) -> Bool {
  @attached.get(name) is some(attachment)
    and Kept.sent(attachment) is some(sent)
    and number <= sent.here
}

// Catches the ordinary subscriptions up, and then sends stored notices for one turn at most.
pub fn Client.send_news(edit self, edit channel: Channel) {
  @ordinary.catch_up(edit channel)
  if not @has_kept_news() { return }

  channel.exchange()
  turn_ends = rota.wait_for_turn(weight: 1, () => true) else return @give_up()
  loop {
    for name in @attached.keys() { channel.send(@next_batch(name)) }

    if not @has_kept_news() or Clock.monotonic() >= turn_ends { return }
  }
}

fn Client.next_batch(edit self, name: Str) -> Text {
  attachment = @attached[name]
  if not Kept.is_attached(attachment) {
    @attached.swap_remove(name)
    return "DETACHED {name}\n"
  }

  var text = ""
  while text.size < max_unsent_size and Kept.send_next(attachment) is some((number, entry)) {
    text.add(protocol.entry_text(name, number, entry))
  }

  text
}

// Sends everything that has happened up to the feed's present clock.
pub fn Client.catch_up(edit self, edit channel: Channel) {
  time = current_mark().clock
  @send_news(edit channel)
  @send_owed(time, edit channel)
  @clock = time
}

// Sends whatever is left from before this time.
fn Client.send_owed(edit self, time: Int, edit channel: Channel) {
  @send_while(edit channel, client => client.is_owed(time))
}

// Waits for keepers. The ordinary subscriptions carry on meanwhile, so a slow keeper can't leave
// them behind.
fn Client.send_while(
  edit self,
  edit channel: Channel,
  is_waiting: concurrent nonblocking fn(Client) -> Bool,
) {
  while is_waiting(self) {
    if not channel.wait_until(() => @has_news() or not is_waiting(self)) { @give_up() }
    @send_news(edit channel)
  }
}

fn Client.is_owed(self, time: Int) -> Bool {
  @ordinary.clock < time or @attached.any((_, each) => Kept.owes(each, time))
}

// Ends a connection whose wait was canceled.
pub fn Client.give_up(self) {
  if @ordinary.is_dismissed() { fail Cutoff.memory }
  fail EndReason.aborted
}
