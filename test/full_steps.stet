// Fills the built server with empty pouches, and then sends it steps that have long lists.
import ./client {
  as_party, expect_reply, listing, prepare, register_empty, repeat_until_full, start_server,
  stop_cleanly,
}

// Each limit has room for at least that many pouches.
const limits: [(Literal, Int)] = [("32M", 45_000), ("48M", 80_000), ("64M", 100_000)]

fn main() {
  port = prepare()
  items = List.filled_by(12_000, index => "{index + 1}").join(" ")
  for (limit, pouches) in limits {
    server = start_server(port, limit, memory: "{limit}")
    register_empty(port, 0, pouches)
    as_party(port, "ann", (edit ann) => {
      _ = repeat_until_full(edit ann, "REGISTER", pouches)
      expect_reply(edit ann, "REGISTER 9999999 {items}", "ERR try_later")
      expect_reply(edit ann, "CORRECT 0 {items}", "ERR try_later")
      expect_reply(edit ann, "STATUS 9999999", "ERR unknown_pouch")
      if listing(edit ann, "CHAIN 0").size != 1 { panic("wrong chain") }
    })

    stop_cleanly(server)
  }
}
