// However little memory the ledger leaves, each kind of request gets its reply at its largest.
//
// Steps and reports take a ledger to 84% of the limit, and a restart can add several points. That
// depends on just where its tables grew. So this fills one ledger, and lowers the limit in steps
// until it takes about 90%.
import net
import ./client {
  accepted, as_party, ask, is_put_off, items_in, listing, max_consignment_size, prepare,
  register_empty, start_server, stop_cleanly,
}

const longest_list = 65_500
const limits: [Literal] = ["48M", "46M", "44M", "42M", "40M", "38M", "36M", "34M", "33M", "32M"]

// Each listing gets the shortest lines that it can have. Two also get the longest, of the most
// items and of the widest.
fn fill(port: net.Port) {
  register_empty(port, 0, max_consignment_size)
  as_party(port, "ida", (edit ida) => as_party(port, "ann", (edit ann) => {
    for (seal, width, prefix) in [(2_000, 1, ""), (2_001, 1, "-"), (2_002, 64, "/")] {
      _ = accepted(edit ann, "REGISTER {seal}{items_in(longest_list, width, prefix)}")
      _ = accepted(edit ida, "BROKEN {seal}")
    }

    inspection = accepted(edit ida, "INSPECT 2000 broken{items_in(longest_list, 1, "")}")
    _ = accepted(edit ann, "RESEAL 2000 {inspection} 3000")
    for seal in 1..max_consignment_size { _ = accepted(edit ann, "NEST {seal} 0") }
    while ask(edit ann, "OFFER 0 bo").strip_prefix("OK ") is some(handover) {
      if is_put_off(edit ann, "CANCEL 0 {handover}") { break }
    }

    _ = accepted(edit ida, "BROKEN 0")
  }))
}

fn answers(port: net.Port) -> List<List<Text>> {
  var found = List<List<Text>>()
  as_party(port, "ida", (edit ida) => {
    for question in ["QUARANTINE", "MISSING", "CHAIN 0", "CHAIN 2000", "CHAIN 2002"] {
      found.push(listing(edit ida, question))
    }

    found.push([accepted(edit ida, "STATUS 1")])
  })

  found
}

fn main() {
  port = prepare()
  var server = start_server(port, memory: "43M")
  fill(port)
  stop_cleanly(server)

  server = start_server(port)
  with_plenty = answers(port)
  for limit in limits {
    stop_cleanly(server)
    server = start_server(port, memory: "{limit}")
    if answers(port) != with_plenty { panic("wrong answers at {limit}") }
  }

  stop_cleanly(server)
}
