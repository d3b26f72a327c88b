// How memory is counted, and so why a request gets `out_of_memory`.
//
// Each sender is charged for the most bytes that it could be packed in without a new name or more
// layers. So only those and an `open` add to the count, and nothing else is refused for memory.
//
// The count is the blocks that those bytes take, and the entries in the registry's two maps. It
// depends only on the senders that are open, so a server has the same room after a crowd as before
// it. The runtime's own figure would also depend on who has come and gone.
//
// Before each request, `may_grow` compares the count with the senders' share of the memory limit.
// Once that's used up, memory is short, and a request that would add to the count is refused.
import runtime
import serving
import server/config
import ./blocks
import ./stream { max_layers, max_name_size }

// The most bytes that each part of a sender is packed in. The first two are the size of the widest
// such part, rounded up to a multiple of 8. If you add a field, give it its widest value in the
// tests that `stet test --only widest` runs, and the one that fails shows the new figure.
pub const sender_bytes = 120  // with its last estimate and last change, and no streams
pub const row_bytes = 72  // a stream's cap, terms and line in an answer, but not its name or layers
pub const layer_bytes = 8

// The bytes of memory that each of these takes, as measured, with its share of a page or a map. If
// you change what the registry's maps hold, run slow/sizes.stet before and after. Add the growth of
// its first figure to `memory_per_sender`, and any further growth of its second to
// `memory_per_address`. It shows some 5% more than is counted, which `overhead` has to cover.
const memory_per_block = blocks.block_size + 8
const memory_per_sender = 128  // its key, token and entry in `Registry.senders`
const memory_per_address = 48  // its entry in `Registry.counts`

// This may be taken at any time, even on a full server, by a log that isn't read or by the socket.
// One that listens on every address remembers its latest callers in up to 2.1 MB, and keeps that
// after they've gone.
const reserve = 3_100_000

// This is for the runtime, and for the free slots in the registry's maps.
const overhead = 600_000

// The senders and their holes may pass their share by this much, since the runtime lets off some.
const max_overrun = 1_000_000

// What varies in size from one row of a sender's table to another.
pub data RowShape { name_size: Size, layer_count: Size }
  where name_size <= max_name_size and layer_count <= max_layers

fn RowShape.varying_bytes(self) -> Size { @name_size + @layer_count * layer_bytes }

// What a sender with these rows is charged for.
pub fn max_packed_size(rows: [RowShape]) -> Size {
  // Its last change may repeat any stream's name and layers.
  repeated = rows.max_by(row => row.varying_bytes())?.varying_bytes() else 0
  sender_bytes + rows.sum(row => row_bytes + row.varying_bytes()) + repeated
}

// No count comes near this limit, which is only here to show that the sums can't overflow.
pub type Count = Int where 0 <= it <= 1 << 48

// How many blocks the open senders are charged for, and the highest that has been.
pub data BlockTally { count: Count = 0, peak: Count = 0 }

// A sender that was charged for `before` blocks is now charged for `after`.
pub fn BlockTally.recount(edit self, before: u32, after: u32) {
  proved require Count.of(@count - before + after) is not none

  @count = @count - before + after
  @peak = max(@peak, @count)
}

// Both are in bytes. `with_holes` adds the most that freed blocks could still be taking, in pages
// that other blocks keep in use.
pub data Usage { used: Int, with_holes: Int }

pub fn Usage.of(tally: BlockTally, sender_count: Count, address_count: Size) -> Usage {
  in_maps = sender_count * memory_per_sender + address_count * memory_per_address
  Usage {
    used: tally.count * memory_per_block + in_maps,
    with_holes: tally.peak * memory_per_block + in_maps,
  }
}

// Returns false when memory is short. The runtime can say so too, whatever has been counted.
pub fn may_grow(usage: Usage) -> Bool {
  limit = runtime.read(:memory_limit) else return config.has_memory_for_growth()

  // The runtime lets lasting data fill 70% of the limit.
  share = serving.Split.full.of(limit) - reserve - overhead

  // The registry's maps can't use the holes that freed blocks leave. If the two together may have
  // taken the reserve, the runtime has to show that it's still there, since answering estimates
  // comes first. That's why a very small server may take fewer new senders after a crowd.
  is_reserve_at_risk = usage.with_holes >= share + max_overrun
  usage.used < share and config.has_memory_for_growth(if is_reserve_at_risk { reserve } else { 0 })
}
