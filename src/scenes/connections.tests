// Lines that are malformed, slow or cut short, and when a connection is closed.
import server/scenarios { wait, write_bytes }
import ./helpers { ask, connect, given, restart, with_server }

with scenarios

// True if the connection has been closed, with nothing more said on it.
fn was_dropped(connection: Str) -> Bool {
  reply = write_bytes(connection, "", 100ms)
  expect reply.bytes().is_empty()
  reply.is_closed()
}

test "a mistyped argument keeps the connection, and bytes that aren't text end it" {
  with_server(() => {
    lines = concat(["AUTH 0123456789abcdef-ann\r\nACK 1 x\r\nREGISTER 1\r\n", [0xff, '\n']])
    reply = write_bytes("clerk", lines, 1s)
    expect reply.bytes() == "OK ann clerk\nERR bad_arguments\nOK 1\nERR unknown_command\n"
    expect reply.is_closed()
  })
}

test "each command is known even if its arguments are wrong, but only in capitals" {
  with_server(() => {
    connect("ann")
    for request in [
      "QUARANTINE 1", "MISSING 1", "REGISTER", "CORRECT", "NEST", "OFFER", "ACK", "CANCEL",
      "BROKEN", "CLOSE", "INSPECT", "RELEASE", "RESEAL", "STATUS", "CHAIN",
    ] {
      expect write_bytes("ann", "{request}\n", 1s).bytes() == "ERR bad_arguments\n"
    }

    reply = write_bytes("ann", "status 601\n", 1s)
    expect reply.bytes() == "ERR unknown_command\n" and reply.is_closed()
  })
}

test "a line that's cut short never runs, however its connection ends" {
  with_server(() => {
    given(["ann REGISTER 10", "ann REGISTER 100"])
    connect("bo")
    expect write_bytes("bo", "STATUS 10\nBROKEN 10", 1s).bytes() == "OK sealed holder=ann\n"
    match each("dropped", "timed out", "shut down") {
      "dropped" => scenarios.close("bo")
      "timed out" => wait(1m)
      else => restart(true)
    }

    wait(1s)
    expect ask("ida", "QUARANTINE") == "OK 0"
    expect ask("bo", "BROKEN 100") == "OK 3"
  })
}

test "a line that arrives in pieces runs once, whole" {
  with_server(() => {
    given(["ann REGISTER 10", "ann REGISTER 100"])
    connect("bo")
    expect write_bytes("bo", "BROKEN 10", 25s).bytes().is_empty()
    expect write_bytes("bo", "0\n", 1s).bytes() == "OK 3\n"
    expect ask("ida", "QUARANTINE") == "OK 1\n100 ann 100"
  })
}

test "a long line that's cut short never runs, and has 30 seconds in all to arrive" {
  with_server(() => {
    connect("ann")
    expect write_bytes("ann", "REGISTER 1", 1s).bytes().is_empty()
    for piece in 0..4 {
      items = List.filled_by(1_000, i => " {piece}/{i}").join("")
      reply = write_bytes("ann", items, 7s)
      expect reply.bytes().is_empty() and not reply.is_closed()
    }

    match each("dropped", "timed out", "shut down") {
      "dropped" => scenarios.close("ann")
      "timed out" => {
        wait(3s)
        expect was_dropped("ann")
      }
      else => restart(true)
    }

    expect ask("ann", "REGISTER 1") == "OK 1"
  })
}

test "a connection is closed after ten idle minutes, counted from its last request" {
  with_server(() => {
    connect("ann")
    wait(9m + 55s)
    expect write_bytes("ann", "REGISTER 1\n", 1s).bytes() == "OK 1\n"
    wait(9m + 55s)
    expect not was_dropped("ann")
    wait(10s)
    expect was_dropped("ann")
  })
}

test "a request has 30 seconds to arrive, even if its bytes keep coming" {
  with_server(() => {
    is_signed_in = each(true, false)
    if is_signed_in { connect("ann") }
    for piece in if is_signed_in { ["REG", "ISTER", " 1", "0"] } else { ["AU", "TH", " 0", "1"] } {
      reply = write_bytes("ann", piece, 7s)
      expect reply.bytes().is_empty() and not reply.is_closed()
    }

    wait(4s)
    expect was_dropped("ann")
    expect ask("ann", "REGISTER 10") == "OK 1"
  })
}
