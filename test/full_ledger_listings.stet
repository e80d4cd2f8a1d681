// Fills the built server with pouches and then reports, and reads its listings across restarts. At
// this limit, the ledger takes some 5% more memory once it has been loaded again.
import net
import ./helpers/client { accepted, as_party, check_after_restarts, listing, prepare, start_server }
import ./helpers/fill

fn listings(port: net.Port) -> (List<Text>, List<Text>) {
  var quarantine = List<Text>(), chain = List<Text>()
  as_party(port, "ida", (edit ida) => quarantine = listing(edit ida, "QUARANTINE"))
  as_party(port, "ida", (edit ida) => chain = listing(edit ida, "CHAIN 1"))
  (quarantine, chain)
}

fn main() {
  port = prepare()
  server = start_server(port, memory: "80M")
  var reported = 0
  items = List.filled_by(1_000, number => number.zero_pad(64)).join(" ")
  as_party(port, "ann", (edit ann) => _ = accepted(edit ann, "REGISTER 1 {items}"))
  fill.with_empty_pouches(port, 2)
  as_party(port, "bo", (edit bo) => reported = fill.with_reports(edit bo, 1))
  (quarantine, chain) = listings(port)
  if quarantine.size != reported or quarantine[0] != "1 ann 1 {items}" or chain.size != 2 {
    panic("wrong listings")
  }

  check_after_restarts(server, port, memory: "80M", () => {
    if listings(port) != (copy quarantine, copy chain) { panic("a restart changed the listings") }
  })
}
