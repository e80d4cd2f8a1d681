// Who gets in, and what's kept from whom.
import net
import server/scenarios { wait, write_bytes }
import ../main
import ./helpers { ask, given, restart, with_program, with_server }

with scenarios

// ## Signing in

test "nothing runs without a valid token, or after a line that isn't a command" {
  with_server(() => {
    (opening, expected) = each(
      ("REGISTER 2", "ERR sign_in_first\n"),
      ("AUTH ann", "ERR bad_token\n"),
      ("AUTH {"x".repeat(2_000)}", "ERR too_long\n"),
      ("AUTH 0123456789abcdef-ann\nHELLO", "OK ann clerk\nERR unknown_command\n"),
    )
    reply = write_bytes("stranger", "{opening}\nREGISTER 1\n", 1s)
    expect reply.bytes() == expected and reply.is_closed()
    expect ask("ann", "REGISTER 1") == "OK 1"
  })
}

fn sign_in_reply(token: Str) -> Text {
  reply =
    scenarios.write_bytes_until("guesser", "AUTH {token}\n", 1s, it => it.bytes().ends_with("\n"))
  scenarios.close("guesser")
  reply.bytes().utf8_lossy().trim_end()
}

// A scene's clients are all local, and local addresses aren't limited. This gives them one public
// address.
data PublicClients {}

PublicClients is Net {
  forward listen,
    listen_as,
    accept,
    connect,
    connect_public,
    read,
    write,
    write_pieces,
    write_counted,
    read_some,
    peek,
    write_some,
    wait_for_any,
    wait_for_close,
    bytes_written,
    unacked_bytes,
    cancel_on_close,
    shutdown,
    cancel_holder,
    close,
    reset_on_close,
    is_open,
    keep_open,
    attach_to_task

  fn peer_key(self, _c: net.Conn) -> net.PeerKey? {
    net.PeerKey { network: 0x0102_0304, subnet: 0, is_public: true }
  }
}

fn main_with_public_clients() -> u8 {
  with Net = PublicClients {} { main.main() }
}

test "a public address that sends too many wrong tokens has to wait, but can't lock a party out" {
  with_program(main_with_public_clients, () => {
    for guess in 0..30 { expect sign_in_reply("guess-{guess}") == "ERR bad_token" }
    expect sign_in_reply("guess-30") == "ERR try_later"

    // A token of 16 bytes or more is always checked.
    expect sign_in_reply("0123456789abcdef-zed") == "ERR bad_token"
    expect sign_in_reply("0123456789abcdef-ann") == "OK ann clerk"

    wait(10s)
    expect sign_in_reply("guess-31") == "ERR bad_token"
  })
}

// ## Secrets

// All that Bo, a courier, is told as he carries two pouches that each have this many items.
fn told_to_courier(item_count: Int) -> List<Text> {
  var replies = List<Text>()
  with_server(() => {
    for seal in [1, 2] {
      given([
        "ann REGISTER {seal} {List.filled_by(item_count, i => "SECRET-{seal}-{i}").join(" ")}",
      ])
    }

    given(["ann NEST 2 1", "ann OFFER 1 bo"])
    probes = [
      "REGISTER 1",
      "STATUS 1",
      "STATUS 2",
      "CHAIN 1",
      "QUARANTINE",
      "CLOSE 1",
      "OFFER 2 cy",
      "MISSING",
      "INSPECT 2 broken SECRET-2-0",
      "CORRECT 2 SECRET-2-0",
    ]
    for step in ["REGISTER 3 OWN", "ACK 1 4", "NEST 1 3", "OFFER 3 cy", "BROKEN 2", "CANCEL 3 8"] {
      expect ask("bo", step).starts_with("OK ")
      for probe in probes { replies.push(ask("bo", probe)) }
    }
  })

  replies
}

// He can still try an item's reference in a REGISTER or a CORRECT. NOTES.md allows that.
test "nothing that a courier is told depends on what's in a pouch" {
  expect told_to_courier(each(1, 3)) == told_to_courier(0)
}

test "no token reaches the log or the ledger's files" {
  with_server(() => {
    since = scenarios.checkpoint()
    given(["ann REGISTER 1 memo-7"])
    expect sign_in_reply("0123456789abcdef-zed") == "ERR bad_token"
    expect ask("bo", "AUTH 0123456789abcdef-bo") == "ERR unknown_command"
    restart(true)

    expect scenarios.count_writes_containing("MEMO-7") > 0
    expect scenarios.count_writes_containing("0123456789abcdef") == 0
    expect since.places_reached("0123456789abcdef").is_empty()
  })
}
