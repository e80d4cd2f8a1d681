// Sends a listing, which it reads a page at a time, without holding a whole page or line.
import server/listener
import ./engine
import ./queries { Listing, Page }

// A listing is sent in pieces of about this size, which fit in a connection's own memory.
const piece_size = 8 << 10

// Sends the listing as it stood when its first page was read.
pub fn send(edit connection: listener.Connection, listing: Listing, first: Page) {
  var unsent = copy "OK {first.total}\n".bytes
  send_lines(edit connection, edit unsent, first.lines.value)
  var sent = first.lines.size, next = first.next
  while sent < first.total {
    page = engine.page(listing, next) catch e {
      // It's too late for an ERR, so reset the connection, lest a part be taken for the whole.
      Log.line("can't finish a listing: {e}")
      fail listener.EndReason.aborted
    }

    wanted = page.lines.first_items(first.total - sent)
    send_lines(edit connection, edit unsent, wanted)
    sent += wanted.size
    next = page.next
  }

  connection.send(unsent)
}

// Adds the lines to `unsent`, and sends that whenever it's full.
fn send_lines(edit connection: listener.Connection, edit unsent: List<u8>, texts: [Text]) {
  for line in texts {
    for piece in line.bytes.chunks(piece_size) {
      if unsent.size + piece.size >= piece_size {
        connection.send(unsent)
        connection.flush()  // If another request has arrived, `send` would hold on to it.
        unsent.clear()
      }

      unsent.extend(piece)
    }

    unsent.push('\n')
  }
}
