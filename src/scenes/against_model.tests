// The whole server against the plain model.
import random
import server/scenarios { close, wait }
import ../main { send, with_server }
import ../model

with scenarios

// Sends the lines, and expects what the model does.
fn check_exchange(connection: Str, exchange: (Text, Text)) {
  (lines, expected) = exchange
  expect model.grouped_by_subscription(send(connection, lines)) == expected
}

// Each connection publishes, moves the clock, and begins and ends subscriptions among held events.
test "the broker agrees with a plain model, on random patterns and feeds" {
  set_time_limit(120s)
  var rng = random.new(each(0..300))
  connections = ["a", "b", "c"]
  with_server(() => {
    var expected = model.Model.new()
    for _ in 0..12 {
      connection = connections[rng.below(connections.size)]
      var turn = List<(Text, Text)>()
      for _ in 0..20 { turn.push(expected.random_command(connection, edit rng)) }

      turn.push(expected.sync(connection))
      lines = turn.map(each => each.0).join("")
      check_exchange(connection, (lines, turn.map(each => each.1).join("")))
      if rng.below(10) == 0 {
        close(connection)
        expected.disconnect(connection)
      }
    }

    for connection in connections { check_exchange(connection, expected.leave(connection)) }
  })
}

test "the broker agrees with the model when a few parcels have a great many events" {
  set_time_limit(120s)
  var rng = random.new(each(0..40))
  with_server(() => {
    var expected = model.Model.new()
    (lines, replies) = expected.random_crowd("a", edit rng)
    (last_lines, last_replies) = expected.leave("a")
    check_exchange("a", (lines + last_lines, replies + last_replies))
  })
}

test "the broker agrees with the model when kept subscriptions move among connections that close" {
  set_time_limit(120s)
  var rng = random.new(each(0..150))
  connections = ["a", "b", "c"]
  with_server(() => {
    var expected = model.Model.new()
    for _ in 0..16 {
      connection = connections[rng.below(connections.size)]
      var lines = "", replies = "", received = ""
      for _ in 0..15 {
        (line, reply) = expected.random_kept_command(connection, edit rng)

        // Its reply depends on what other connections have been sent, so they're given time.
        if line.starts_with("RESUME") { received.add(send(connection, replace(edit lines, ""))) }
        lines.add(line)
        replies.add(reply)
      }

      (line, reply) = expected.sync(connection)
      received.add(send(connection, lines + line))
      expect model.grouped_by_subscription(received)
        == model.grouped_by_subscription(replies + reply)
      if rng.below(3) == 0 {
        close(connection)
        wait(1s)
        expected.disconnect(connection)
      }
    }

    for connection in connections {
      (lines, replies) = expected.leave(connection)
      check_exchange(connection, (lines, model.grouped_by_subscription(replies)))
    }
  })
}
