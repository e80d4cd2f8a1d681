// Handles one connection: it signs the client in, and then answers each line.
import error
import net
import tasks
import server/listener
import ./engine
import ./lines { Line }
import ./protocol { BadLine, Request }
import ./queries { Listing, Page }
import ./roster { Caller, Role, Roster }
import ./steps { Refusal, Step }

const max_sign_in_size = 1 << 10

// A listing is sent in pieces of about this size, which fit in a connection's own memory.
const piece_size = 8 << 10

pub const options: listener.Options = listener.Options {
  idle_timeout: 10m,
  request_read_timeout: 30s,
  shutdown_timeout: 10s,
  memory_per_connection: 4 * lines.max_size,
  limits: tasks.Limits { cpu: :per_slice(10s), memory: 16 << 20 },
}

pub fn handle_connection(edit connection: listener.Connection, roster: Roster) {
  // Each request is answered as the party who signed in on this connection.
  claim before respond(_, acting, _) {
    last sign_in returned some(signed_in) and acting == signed_in
  }

  claim never uses respond except [parse_and_respond]

  caller = sign_in(edit connection, roster) else return
  loop {
    connection.mark_idle()  // A shutdown doesn't wait for a connection that is between requests.
    line = lines.read(edit connection)
    match reply_to(roster, caller, line) {
      :line(text) => connection.send("{text}\n")
      :listing(listing, first) => send_listing(edit connection, listing, first)
      :last_line(text) => {
        connection.send("{text}\n")
        return
      }
    }
  }
}

// A long line gets a heap of its own. The connection's would stay as large as the line had made it,
// and the runtime would stop the connection for that once the ledger had grown.
fn reply_to(roster: Roster, caller: Caller, line: Line) -> Reply {
  if line.is_short() { return parse_and_respond(roster, caller, line) }

  tasks.isolated(() => parse_and_respond(roster, caller, line)) catch stop {
    Log.line("can't serve a request: {stop}")
    failure_reply(not stop.had_side_effect)
  }
}

fn parse_and_respond(roster: Roster, caller: Caller, line: Line) -> Reply {
  // What's answered is the request that was just parsed, and never part of one.
  claim before respond(_, _, asked) { last protocol.parse returned parsed and asked == parsed }
  claim if line.is_partial { respond never called }

  request = protocol.parse(line.text) catch problem {
    // The client may be speaking another protocol, so its later lines mustn't run as commands.
    if problem is :unknown_command { return :last_line("ERR {problem.name}") }
    return :line("ERR {problem.name}")
  }

  if line.is_partial {
    return :line(if is_allowed(caller.role, request) { "ERR try_later" } else { "ERR forbidden" })
  }

  respond(roster, caller, request) catch e {
    match e {
      Refusal(reason) => Reply.line("ERR {reason.name}")
      error.Error(failure) => {
        Log.line("can't serve a request: {failure}")
        failure_reply(failure.had_no_effect())
      }
    }
  }
}

fn failure_reply(had_no_effect: Bool) -> Reply {
  :line(if had_no_effect { "ERR try_later" } else { "ERR outcome_unknown" })
}

fn sign_in(edit connection: listener.Connection, roster: Roster) -> Caller? {
  connection.mark_idle()
  line = connection.read_line(max_sign_in_size)
  token = protocol.parse_sign_in(line) else {
    connection.send("ERR sign_in_first\n")
    return none
  }

  match roster.sign_in(connection.socket, token) {
    :valid(caller) => {
      connection.send("OK {caller.name} {caller.role.name}\n")
      return caller
    }
    :invalid => connection.send("ERR bad_token\n")
    :try_later => connection.send("ERR try_later\n")
  }

  none
}

// Listings name the items, which couriers have no need to know.
table is_allowed(role: Role, request: Request) -> Bool {
  _                  | :status(_)                 => true
  _                  | :record(_, :report_broken) => true
  :clerk or :auditor | :record(_, :inspect(_))    => true
  :courier           | :record(_, :inspect(_))    => false
  :courier           | :record(_, :close)         => false
  :clerk or :courier | :record(_, _)              => true
  :auditor           | :record(_, _)              => false
  :clerk or :auditor | :list(_)                   => true
  :courier           | :list(_)                   => false
}

// The connection is closed after a `last_line`.
type Reply = line(Text) | last_line(Text) | listing(Listing, first: Page)

fn respond(roster: Roster, caller: Caller, request: Request) -> Reply {
  // A step is what was asked for, under the caller's own name.
  claim before engine.record(step) {
    step.party == caller.name and request == :record(step.seal, step.action)
  }

  // An auditor can only report or inspect, a courier can't inspect, only a clerk can close out, and
  // only a handler is offered a pouch.
  claim before engine.record(step) {
    (caller.role != :auditor or step.action is :report_broken | :inspect(_))
      and (caller.role != :courier or step.action is not :inspect(_))
      and (step.action is not :close or caller.role == :clerk)
      and if step.action is :offer(receiver) { roster.can_receive(receiver) } else { true }
  }

  // Anyone's report goes to the ledger, and a courier gets no listing.
  claim if request is :record(_, :report_broken) { engine.record called }
  claim if succeeds and caller.role == :courier { result is :line(_) }

  if not is_allowed(caller.role, request) { return :line("ERR forbidden") }

  match request {
    :record(_, :offer(receiver)) if not roster.can_receive(receiver) =>
      :line("ERR unknown_receiver")
    :record(seal, action) => {
      number = engine.record(Step { at: Clock.now(), party: caller.name, seal, action })
      :line("OK {number}")
    }
    :status(seal) => :line("OK {engine.status(seal)}")
    :list(listing) => :listing(listing, engine.page(listing, none))
  }
}

// Sends the listing as it stood when its first page was read.
fn send_listing(edit connection: listener.Connection, listing: Listing, first: Page) {
  var unsent = copy "OK {first.total}\n".bytes
  send_lines(edit connection, edit unsent, first.lines.value)
  var sent = first.lines.size, next = first.next
  while sent < first.total {
    page = engine.page(listing, next) catch e {
      // It's too late for an ERR, so reset the connection, lest a part be taken for the whole.
      Log.line("can't finish a listing: {e}")
      fail listener.EndReason.aborted
    }

    wanted = page.lines.first_items(first.total - sent)
    send_lines(edit connection, edit unsent, wanted)
    sent += wanted.size
    next = page.next
  }

  connection.send(unsent)
}

// Adds the lines to `unsent`, and sends that whenever it's full.
fn send_lines(edit connection: listener.Connection, edit unsent: List<u8>, texts: [Text]) {
  for line in texts {
    for piece in line.bytes.chunks(piece_size) {
      if unsent.size + piece.size >= piece_size {
        connection.send(unsent)
        connection.flush()  // If another request has arrived, `send` would hold on to it.
        unsent.clear()
      }

      unsent.extend(piece)
    }

    unsent.push('\n')
  }
}

// The listener calls this whenever a connection ends, unless handle_connection returned normally.
pub fn send_goodbye(socket: net.Conn, reason: listener.EndReason) {
  match reason {
    :too_long => _ = Net.write(socket, "ERR too_long\n")
    :full | :draining | :idle | :stopped(_) | :closed | :aborted => {}
  }
}
