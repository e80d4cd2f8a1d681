// Fills the built server with empty pouches, and then sends it steps that have long lists.
import ./helpers/client {
  as_party, expect_reply, fill_with_empty_pouches, listing, prepare, start_server, stop_cleanly,
}

const limits: [Literal] = ["32M", "48M", "64M"]

fn main() {
  port = prepare()
  items = List.filled_by(12_000, index => "{index + 1}").join(" ")
  for limit in limits {
    server = start_server(port, limit, memory: "{limit}")
    fill_with_empty_pouches(port, 0)
    as_party(port, "ann", (edit ann) => {
      expect_reply(edit ann, "REGISTER 9999999 {items}", "ERR try_later")
      expect_reply(edit ann, "CORRECT 0 {items}", "ERR try_later")
      expect_reply(edit ann, "STATUS 9999999", "ERR unknown_pouch")
      if listing(edit ann, "CHAIN 0").size != 1 { panic("wrong chain") }
    })

    stop_cleanly(server)
  }
}
