// What a call allocates should grow no faster than its input.

import flatvec { Layout, group, scalar }
import sim

test "10,000 nested groups are laid out in a few megabytes" {
  var part = scalar("k")
  for _ in 0..10_000 { part = group("g", [part]) }
  parts = [part]
  expect sim.bytes_allocated(() => { _ = Layout.new(parts) }) < 20_000_000
}
