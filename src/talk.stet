// Handles one connection: it signs the client in, and then answers each line.
import net
import tasks
import server/listener
import ./access
import ./lines
import ./listings
import ./replies
import ./roster { Roster }

pub const options: listener.Options = listener.Options {
  idle_timeout: 10m,
  request_read_timeout: 30s,
  shutdown_timeout: 10s,
  memory_per_connection: 4 * lines.max_size,
  limits: tasks.Limits { cpu: :per_slice(10s), memory: 16 << 20 },
}

pub fn handle_connection(edit connection: listener.Connection, roster: Roster) {
  // Each request is answered as the party who signed in on this connection.
  claim before replies.carry_out(_, acting, _) {
    last access.sign_in returned some(signed_in) and acting == signed_in
  }

  caller = access.sign_in(edit connection, roster) else return
  loop {
    connection.mark_idle()  // A shutdown doesn't wait for a connection that is between requests.
    line = lines.read(edit connection)
    match replies.reply_within_memory(roster, caller, line) {
      :line(text) => connection.send("{text}\n")
      :listing(listing, first) => listings.send(edit connection, listing, first)
      :last_line(text) => {
        connection.send("{text}\n")
        return
      }
    }
  }
}

// The listener calls this whenever a connection ends, unless handle_connection returned normally.
pub fn send_goodbye(socket: net.Conn, reason: listener.EndReason) {
  match reason {
    :too_long => _ = Net.write(socket, "ERR too_long\n")
    :full | :draining | :idle | :stopped(_) | :closed | :aborted => {}
  }
}
