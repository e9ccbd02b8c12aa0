import ./events { Event }

fn notice_with(total: Int) -> Notice {
  scan = Frozen.of(events.parse_scan(["1", "P1", "loaded"]))
  :abandoned(total, Frozen.of(Event { id: 1, scan }))
}

// It has room for three notices, and is offered this many, whose totals are 10, 20 and so on.
fn offered(count: Int) -> Outbox {
  var outbox = Outbox { max_unacked: 3 }
  for number in 1..=count { outbox.add(notice_with(10 * number)) }

  outbox
}

// Returns each entry's number, and its total or its reason.
fn Outbox.send_all(edit self) -> List<Text> {
  var sent = List<Text>()
  while @send_next() is some((number, entry)) {
    sent.push(match entry.value {
      :notice(:abandoned(total, _)) => "{number} {total}"
      :notice(_) => panic("no match was added")
      :ended(reason) => "{number} {reason.name}"
    })
  }

  sent
}

test "a notice is sent once, and again only after a rewind" {
  var outbox = offered(3)
  expect outbox.send_all() == ["1 10", "2 20", "3 30"]
  outbox.acknowledge(1)
  expect outbox.send_all() == []
  outbox.rewind(1)
  expect outbox.send_all() == ["2 20", "3 30"]
}

test "a number runs from the highest acknowledged to the highest ever sent" {
  var outbox = offered(3)
  expect outbox.acknowledge(1) fails BadNumber { acknowledged: 0 }
  for _ in 0..2 { _ = outbox.send_next() }

  outbox.rewind(1)
  expect outbox.rewind(each(0, 3)) fails BadNumber { acknowledged: 1 }
  outbox.acknowledge(2)
  expect outbox.send_all() == ["3 30"]
}

test "the end takes the place of a notice for which there's no room" {
  var outbox = offered(5)
  expect outbox.send_all() == ["1 10", "2 20", "3 30", "4 unacked"]
  outbox.acknowledge(4)
  outbox.add(notice_with(60))
  outbox.end(:behind)
  expect outbox.send_all() == [] and outbox.size == 0
}

test "acknowledging makes room" {
  var outbox = offered(3)
  _ = outbox.send_all()
  outbox.acknowledge(1)
  outbox.add(notice_with(40))
  expect outbox.send_all() == ["4 40"] and outbox.size == offered(3).size
}

test "only memory drops the stored notices, even after another ending" {
  var outbox = offered(2)
  outbox.end(:behind)
  expect outbox.send_all() == ["1 10", "2 20", "3 behind"]
  for _ in 0..2 { outbox.end(:memory) }

  outbox.rewind(each(0..=3))
  expect outbox.send_all() == ["4 memory"] and outbox.size == 0
}
