// Ends quarantines on the built server while a listing is being read. The listing is larger than
// the sockets' buffers, so the server has to wait partway through it.
import tasks
import ./helpers/client {
  accepted, as_party, expect_reply, listing, next_line, prepare, start_server, stop_cleanly,
}

fn main() {
  port = prepare()
  server = start_server(port)
  _ = tasks.map_index(100, client => as_party(port, "ann", (edit ann) => {
    for seal in client..5_000 by 100 {
      items = List.filled_by(20, i => "{seal}/{i}/".pad_end(64, 'X')).join(" ")
      for request in ["REGISTER {seal} {items}", "BROKEN {seal}"] {
        _ = accepted(edit ann, request)
      }
    }
  }))

  as_party(port, "ida", (edit ida) => {
    lines = listing(edit ida, "QUARANTINE")
    expect_reply(edit ida, "QUARANTINE", "OK 5000")
    as_party(port, "ann", (edit ann) => {
      for line in [lines[0], lines[4_999]] {
        seal = line.cut(' ').0.to_int() else panic("a line starts with its seal")
        as_party(port, "ida", (edit inspector) => {
          inspection = accepted(edit inspector, "INSPECT {seal} intact")
          _ = accepted(edit ann, "RELEASE {seal} {inspection}")
        })
      }

      for request in ["REGISTER 5000", "BROKEN 5000"] { _ = accepted(edit ann, request) }
    })

    for line in lines {
      if next_line(edit ida) != line { panic("the listing isn't of one moment") }
    }

    if listing(edit ida, "QUARANTINE") != lines[1..4_999] + ["5000 ann 5000"] {
      panic("wrong quarantine")
    }
  })

  stop_cleanly(server)
}
