// The claims take their limits from the code, so these tests spell out README.md's.

fn key(host: u32, serial: Int) -> SenderKey {
  SenderKey { address: :v4(host), token: serial.hex(32) }
}

fn Registry.fill_address(edit self, host: u32, now: MonotonicTime) {
  for serial in 0..5_000 { expect @open(key(host, serial), now) }
}

test "a token is no use from another address" {
  var registry = Registry.new()
  expect registry.open(key(1, 7), Clock.monotonic())
  expect registry.find(key(2, 7)) is none
  registry.close(key(2, 7))
  expect registry.find(key(1, 7)) is not none
}

test "one address can't take every place, and closing a sender frees one" {
  var registry = Registry.new()
  now = Clock.monotonic()
  registry.fill_address(1, now)
  expect not registry.open(key(1, 9000), now)
  expect registry.open(key(2, 9000), now)

  for _ in 0..2 { registry.close(key(1, 0)) }
  expect registry.open(key(1, 9000), now)
  expect not registry.open(key(1, 9001), now)
}

test "a full registry opens senders again once its own have been silent" {
  var registry = Registry.new()
  start = Clock.monotonic()
  for host in 0..4 { registry.fill_address(u32(host), start) }
  registry.close_silent(start + 5m - 1ms)
  expect not registry.open(key(99, 0), start)

  registry.close_silent(start + 5m)
  expect registry.senders.is_empty() and registry.counts.is_empty()
  expect registry.open(key(99, 0), start)
}

test "a key that's in use can't be opened again" {
  var registry = Registry.new()
  start = Clock.monotonic()
  expect registry.open(key(1, 7), start)
  expect not registry.open(key(1, 7), start + 1s)
  registry.close_silent(start + 5m)
  expect registry.senders.is_empty() and registry.counts.is_empty()
}
