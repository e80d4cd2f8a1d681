// Who a connection's caller is, and what their role lets them ask.
import server/listener
import ./protocol { Request }
import ./roster { Caller, Role, Roster }

const max_sign_in_size = 1 << 10

// Answers the connection's first line. Returns none if the connection should then be closed.
pub fn sign_in(edit connection: listener.Connection, roster: Roster) -> Caller? {
  connection.mark_idle()
  line = connection.read_line(max_sign_in_size)
  token = protocol.parse_sign_in(line) else {
    connection.send("ERR sign_in_first\n")
    return none
  }

  match roster.sign_in(connection.socket, token) {
    :valid(caller) => {
      connection.send("OK {caller.name} {caller.role.name}\n")
      return caller
    }
    :invalid => connection.send("ERR bad_token\n")
    :try_later => connection.send("ERR try_later\n")
  }

  none
}

// Listings name the items, which couriers have no need to know.
pub table is_allowed(role: Role, request: Request) -> Bool {
  _                  | :status(_)                 => true
  _                  | :record(_, :report_broken) => true
  :clerk or :auditor | :record(_, :inspect(_))    => true
  :courier           | :record(_, :inspect(_))    => false
  :courier           | :record(_, :close)         => false
  :clerk or :courier | :record(_, _)              => true
  :auditor           | :record(_, _)              => false
  :clerk or :auditor | :list(_)                   => true
  :courier           | :list(_)                   => false
}
