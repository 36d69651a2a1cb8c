// What a client has yet to be sent. Only its own task writes to its socket, so a slow client
// delays nobody else.
import ./refusal { Refusal }

// A client that falls further behind than either of these is disconnected.
const max_parts = 2_000
const max_bytes = 16 << 20

// A part is one or more whole lines. It's Frozen so that several outboxes can share it.
pub type Outbox {
  pub readonly parts: List<Frozen<Text>> = [],
  pub readonly has_overflowed: Bool = false,
  pub readonly bytes: Size = 0,
  added: ProofOnly<List<Text>> = proof_only([]),  // all that it has been given
}
  // It holds what it was given, in order. If it overflows, it holds the start of that and a
  // refusal.
  claim if not @has_overflowed { texts(@parts) == @added and @bytes == total_size(@added) }
  claim if @has_overflowed {
    @parts.last() is some(last)
      and last.value == Refusal.too_far_behind.line()
      and texts(@parts[..@parts.size - 1]).is_prefix_of(@added)
      and (@added.size > max_parts or total_size(@added) > max_bytes)
  }

pub spec fn Outbox.contents(self) -> [u8] { @added.flat_map(part => part.bytes) }

spec fn texts(parts: [Frozen<Text>]) -> [Text] { parts.map(part => part.value) }
spec fn total_size(parts: [Text]) -> Int { parts.sum(part => part.size) }

pub fn Outbox.new() -> Outbox {
  claim result.contents().is_empty()

  Outbox {}
}

pub fn Outbox.add(edit self, take part: Frozen<Text>) {
  claim @contents() == (old self).contents() + part.value.bytes

  @added = proof_only(@added + [part.value])
  if @has_overflowed { return }
  if @parts.size >= max_parts or @bytes + part.value.size > max_bytes {
    @has_overflowed = true
    @parts.push(Frozen.of(Refusal.too_far_behind.line()))
    return
  }

  @bytes += part.value.size
  @parts.push(part)
}

test "an outbox that overflows ends with the reason, and takes no more" {
  (part, fitting) = each((Frozen.of("a\n"), max_parts), (Frozen.of("a".repeat(4 << 20)), 4))
  var outbox = Outbox()
  for _ in 0..fitting { outbox.add(part) }
  expect not outbox.has_overflowed

  for _ in 0..3 { outbox.add(part) }
  expect outbox.has_overflowed and outbox.parts.size == fitting + 1
  expect outbox.parts[fitting].value.starts_with("error too_far_behind ")
}
