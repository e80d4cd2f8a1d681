// pouch-ledger --listen HOST:PORT --roster FILE --data FOLDER
//
// Tracks sealed diplomatic pouches through their handovers. README.md has the protocol.

import cli
import net
import system
import server/config
import server/listener
import server/state_machine
import ./engine { Engine }
import ./replies
import ./roster
import ./talk

data Options is cli.Cli {
  listen: net.Address,  // where clients connect
  roster: cli.File,     // a line for each party: name, role and token
  data: cli.File,       // the folder that holds the ledger
}

// A step has just one way to the ledger, so none can skip the checks that these functions claim.
claim never uses state_machine.execute except [engine.record]
claim never uses engine.record except [replies.carry_out]
claim never uses replies.carry_out except [replies.screen_line]
claim never uses replies.screen_line except [talk.handle_connection]

// The exit code is 2 for a bad option or roster, 3 if the data is in use, 4 if it's damaged, and 1
// for any other failure.
fn main() {
  system.private_file_modes()  // so that this machine's other users can't read what it saves
  options = cli.read<Options>("pouch-ledger")
  parties = roster.load(options.roster.path())
  with Engine = state_machine.new() {
    engine.run(options.data.path(), () => {
      // The files may not show that steps were cut off, but the operator can tell from this.
      Log.line("ledger: last step {engine.last_step()}")
      has_listened = listener.serve(
        options.listen.host,
        options.listen.port,
        talk.options,
        port => Console.line("listening on {options.listen.line_with_port(port)}"),
        connection => talk.handle_connection(edit connection, parties),
        talk.send_goodbye,
      )
      if not has_listened { fail config.exit_error(1, "couldn't listen") }
    })
  }
}
