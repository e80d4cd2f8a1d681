// The ways to fill a ledger. Each takes one kind of step until that's put off with `try_later`, and
// each leaves the memory in another shape.
import net
import tasks
import server/listener
import ./client { as_party, ask, is_put_off, items_in, longest_list, max_consignment_size }

// Their seals start at `first`. Many clients share each sync of the disk, so this is much quicker
// than one would be.
pub fn with_empty_pouches(port: net.Port, first: Int) {
  _ = tasks.map_index(20, client => as_party(port, "ann", (edit ann) => {
    var seal = first + client
    while not is_put_off(edit ann, "REGISTER {seal}") { seal += 20 }
  }))

  // Whatever room those clients took is free again.
  as_party(port, "ann", (edit ann) => _ = repeat_until_full(edit ann, "REGISTER", 1_000_000))
}

// Their seals start at 10, and each has 100 items. In the end there's no room even for an empty
// one.
pub fn with_large_pouches(edit connection: listener.Connection) {
  for seal in 10..20_000 {
    items = List.filled_by(100, i => "{seal}/{i.zero_pad(50)}").join(" ")
    if is_put_off(edit connection, "REGISTER {seal} {items}")
        and is_put_off(edit connection, "REGISTER {seal}") {
      return
    }
  }

  panic("memory never ran short")
}

// Their seals start at 0, and their items are padded to `width`. Returns how many were taken.
pub fn with_longest_lists(edit connection: listener.Connection, width: Int) -> Int {
  var taken = 0
  loop {
    items = items_in(longest_list, width, "{taken.to_radix(36, 1)}/")
    if is_put_off(edit connection, "REGISTER {taken}{items}") { return taken }
    taken += 1
  }
}

// Their seals start at 0. In each consignment, each pouch is inside the next.
pub fn with_deep_consignments(edit connection: listener.Connection) {
  for seal in 0..1_000_000 {
    if is_put_off(edit connection, "REGISTER {seal}") { return }
    if seal % max_consignment_size > 0 and is_put_off(edit connection, "NEST {seal - 1} {seal}") {
      return
    }
  }

  panic("memory never ran short")
}

// Offers the pouch and withdraws it, which adds to the chains of all that's inside.
pub fn with_offers(edit holder: listener.Connection, seal: Int) {
  while ask(edit holder, "OFFER {seal} bo").strip_prefix("OK ") is some(handover) {
    if is_put_off(edit holder, "CANCEL {seal} {handover}") { return }
  }
}

// Reports each seal from `first` on, in a ledger that's already full of pouches. Returns how many
// were taken.
pub fn with_reports(edit connection: listener.Connection, first: Int) -> Int {
  repeat_until_full(edit connection, "BROKEN", first)
}

// Sends the command for each seal from `first` on, until one is put off. Returns how many were
// taken.
fn repeat_until_full(edit connection: listener.Connection, command: Str, first: Int) -> Int {
  var taken = 0
  while not is_put_off(edit connection, "{command} {first + taken}") { taken += 1 }
  taken
}
