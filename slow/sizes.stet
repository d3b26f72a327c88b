// Prints the memory that a sender with no streams really takes, beside what src/memory.stet counts
// for it. It needs a plain build, since a development build takes more memory for each value:
//
//     stet build slow/sizes.stet -o tmp/sizes && tmp/sizes
import runtime
import tasks
import ../src/registry { Registry, SenderKey, max_senders }

// The runtime's figure is coarse, so it's averaged over this many full registries.
const registry_count = 20

fn memory_taken() -> Int {
  _ = tasks.sleep(100ms)  // The runtime only takes a sample now and then.
  runtime.read(:memory_long_lived) else panic("a native build knows its memory")
}

fn full_registry(address_count: Int) -> Registry {
  var senders = Registry.new()
  for at in 0..max_senders {
    key = SenderKey { address: :v4(u32(at % address_count)), token: at.hex(32) }
    if not senders.open(key, Clock.monotonic()) { panic("it's within both limits") }
  }

  senders.refit()
  senders
}

fn main() {
  // Nothing is freed until the end, or a later registry would reuse an earlier one's pages.
  var kept: List<Registry> = [full_registry(max_senders)]
  for (whose, address_count) in [("a shared address", 4), ("its own address", max_senders)] {
    before = memory_taken()
    for _ in 0..registry_count { kept.push(full_registry(address_count)) }
    taken = (memory_taken() - before) / (registry_count * max_senders)
    counted = kept[kept.size - 1].memory_usage().used / max_senders
    Console.print("A sender at {whose} takes {taken} bytes, and is counted as {counted}.")
  }
}
