// However little memory the ledger leaves, each kind of request gets its reply at its largest.
//
// Steps and reports take a ledger to 84% of the limit, and a restart can add several points. That
// depends on just where its tables grew. So this fills one ledger, and lowers the limit in steps
// until it takes about 90%.
import net
import ./helpers/client {
  accepted, as_party, ask, expect_reply, items_in, listing, longest_list, max_consignment_size,
  prepare, start_server, stop_cleanly,
}
import ./helpers/fill

const limits: [Literal] = ["48M", "46M", "44M", "42M", "40M", "38M", "36M", "34M", "33M", "32M"]

// Each listing gets the shortest lines that it can have. Two also get the longest, of the most
// items and of the widest.
fn build_ledger(port: net.Port) {
  as_party(port, "ida", (edit ida) => as_party(port, "ann", (edit ann) => {
    for (seal, width, prefix) in [(2_000, 1, ""), (2_001, 1, "-"), (2_002, 64, "/")] {
      _ = accepted(edit ann, "REGISTER {seal}{items_in(longest_list, width, prefix)}")
      _ = accepted(edit ida, "BROKEN {seal}")
    }

    inspection = accepted(edit ida, "INSPECT 2000 broken{items_in(longest_list, 1, "")}")
    _ = accepted(edit ann, "RESEAL 2000 {inspection} 3000")
    for seal in 0..max_consignment_size { _ = accepted(edit ann, "REGISTER {seal}") }
    for seal in 1..max_consignment_size { _ = accepted(edit ann, "NEST {seal} 0") }
    fill.with_offers(edit ann, 0)
    _ = accepted(edit ida, "BROKEN 0")
  }))
}

fn answers(port: net.Port) -> List<List<Text>> {
  var found = List<List<Text>>()
  as_party(port, "ida", (edit ida) => {
    for question in ["QUARANTINE", "MISSING", "CHAIN 0", "CHAIN 2000", "CHAIN 2002"] {
      found.push(listing(edit ida, question))
    }

    found.push([accepted(edit ida, "STATUS 1")])
  })

  found
}

// None of these is recorded, so each gets the same reply every time.
fn expect_long_lines_read(port: net.Port) {
  cases: List<(Text, Text)> = [
    ("STATUS {"0".repeat(longest_list)}2001", "OK quarantined holder=ann broken=2001"),
    ("{" ".repeat(longest_list)}STATUS 9999", "ERR unknown_pouch"),
    ("STATUS{" 1".repeat(longest_list / 2)}", "ERR bad_arguments"),
    ("STATUS 1 {"é".repeat(longest_list / 2)}", "ERR bad_arguments"),
    ("REGISTER 1{" A".repeat(longest_list / 2)}", "ERR bad_arguments"),
    ("INSPECT 2001 broken{items_in(longest_list, 1, "-")}", "ERR forbidden"),
    ("X".repeat(longest_list), "ERR unknown_command"),
    ("REGISTER 1{items_in(4 * longest_list, 1, "")}", "ERR too_long"),
  ]
  for (request, reply) in cases {
    as_party(port, "bo", (edit bo) => expect_reply(edit bo, request, reply))
  }
}

// The ledger refuses each of these steps, if there's room to give it one. They share a connection,
// which mustn't be left holding memory for the next.
fn expect_lists_refused(port: net.Port) {
  as_party(port, "ann", (edit ann) => {
    for size in [longest_list, 30_000, 8_000, 2_000, 500, 200] {
      for width in [1, 8, 64] {
        for (step, refusal) in [
          ("REGISTER 1", "ERR seal_used"),
          ("CORRECT 2000", "ERR closed"),
          ("INSPECT 2001 broken", "ERR same_party"),
        ] {
          reply = ask(edit ann, "{step}{items_in(size, width, "")}")
          if reply != refusal and reply != "ERR try_later" { panic("{step} got {reply}") }
        }
      }
    }

    _ = listing(edit ann, "QUARANTINE")
  })
}

fn main() {
  port = prepare()
  var server = start_server(port, memory: "43M")
  build_ledger(port)
  stop_cleanly(server)

  server = start_server(port)
  with_plenty = answers(port)
  for limit in limits {
    stop_cleanly(server)
    server = start_server(port, memory: "{limit}")
    if answers(port) != with_plenty { panic("wrong answers at {limit}") }
    expect_long_lines_read(port)
    expect_lists_refused(port)
  }

  stop_cleanly(server)
}
