// Once the built server is full, a step with a long list gets `try_later`, and isn't recorded.
// The caller's role and the start of the line are still checked first.
import net
import ./helpers/client { as_party, expect_reply, listing, prepare, start_server, stop_cleanly }
import ./helpers/fill

const limits: [Literal] = ["32M", "48M", "64M"]

// These are close together, since how much room is left depends on just where the tables grew.
const close_limits: [Literal] = [
  "48M", "46M", "44M", "42M", "40M", "38M", "36M", "34M", "33M", "32M",
]

fn put_off_long_steps(port: net.Port, limit: Literal) {
  server = start_server(port, limit, memory: "{limit}")
  fill.with_empty_pouches(port, 0)
  items = List.filled_by(12_000, index => "{index + 1}").join(" ")
  as_party(port, "ida", (edit ida) => {
    expect_reply(edit ida, "REGISTER 9999999 {items}", "ERR forbidden")
  })

  as_party(port, "ann", (edit ann) => {
    expect_reply(edit ann, "REGISTER 9999999 {items}", "ERR try_later")
    expect_reply(edit ann, "REGISTER x {items}", "ERR bad_arguments")
    expect_reply(edit ann, "CORRECT 0 {items}", "ERR try_later")
    expect_reply(edit ann, "STATUS 9999999", "ERR unknown_pouch")
    if listing(edit ann, "CHAIN 0").size != 1 { panic("wrong chain") }
  })

  stop_cleanly(server)
}

// A step takes the most memory when it's accepted, and there's least just before the ledger fills.
fn take_long_steps_until_full(port: net.Port, limit: Literal, width: Int) {
  server = start_server(port, "lists-{limit}-{width}", memory: "{limit}")
  as_party(port, "ann", (edit ann) => {
    taken = fill.with_longest_lists(edit ann, width)
    if taken < 10 { panic("only {taken} lists were taken at {limit}") }
    expect_reply(edit ann, "STATUS {taken}", "ERR unknown_pouch")
  })

  stop_cleanly(server)
}

fn main() {
  port = prepare()
  for limit in limits { put_off_long_steps(port, limit) }
  for limit in close_limits {
    for width in [1, 64] { take_long_steps_until_full(port, limit, width) }
  }
}
