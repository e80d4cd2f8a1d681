// Fills the built server with pouches and then reports, and reads its listings across restarts. At
// this limit, the ledger takes some 5% more memory once it has been loaded again.
import exec
import net
import ./helpers/client {
  accepted, as_party, fill_with_empty_pouches, listing, prepare, repeat_until_full, start_server,
  stop_cleanly,
}

fn listings(port: net.Port) -> (List<Text>, List<Text>) {
  var quarantine = List<Text>(), chain = List<Text>()
  as_party(port, "ida", (edit ida) => quarantine = listing(edit ida, "QUARANTINE"))
  as_party(port, "ida", (edit ida) => chain = listing(edit ida, "CHAIN 1"))
  (quarantine, chain)
}

fn main() {
  port = prepare()
  var server = start_server(port, memory: "80M"), reported = 0
  items = List.filled_by(1_000, number => number.zero_pad(64)).join(" ")
  as_party(port, "ann", (edit ann) => _ = accepted(edit ann, "REGISTER 1 {items}"))
  fill_with_empty_pouches(port, 2)
  as_party(port, "bo", (edit bo) => reported = repeat_until_full(edit bo, "BROKEN", 1))
  (quarantine, chain) = listings(port)
  if quarantine.size != reported or quarantine[0] != "1 ann 1 {items}" or chain.size != 2 {
    panic("wrong listings")
  }

  for is_clean in [false, true] {
    if is_clean { stop_cleanly(server) } else { _ = exec.stop(server, :kill, 10s) }
    server = start_server(port, memory: "80M")
    if listings(port) != (copy quarantine, copy chain) { panic("a restart changed the listings") }
  }

  stop_cleanly(server)
}
