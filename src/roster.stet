// Who may sign in, and in which role.
import io
import net
import server/auth_throttle
import server/config
import ./names { Party }

// `code` is the role's number in the roster's file.
pub table Role | code: Int {
  clerk        | 1
  courier      | 2
  auditor      | 3
}

// A party who has shown their token. Only `sign_in` makes one.
pub type Caller { pub readonly name: Party, pub readonly role: Role }

pub type Roster { tokens: config.Tokens, roles: Map<Party, Role> }

pub fn load(file: Path) -> Roster {
  // It's read twice, and a pipe would be empty when its roles were checked.
  if io.stat(file) is some(found) and found.kind != :file {
    fail config.exit_error(2, "the roster has to be an ordinary file")
  }

  tokens = config.tokens_from_file(file)
  check_role_codes(io.read(file).utf8_lossy())

  var roles = Map<Party, Role>()
  for role in Role.all {
    for name in tokens.names_with(role.code) {
      party = Party.of(name) else fail config.exit_error(
        2,
        "{name} isn't 1 to {names.max_size} of a-z, 0-9, '-', '_' and '.'",
      )
      if roles.get(party) is some(other) and other != role {
        fail config.exit_error(2, "{name} has two roles")
      }

      roles[party] = role
    }
  }

  Roster { tokens, roles }
}

// The library takes any number for a role. If a party had a second token with a mistyped role, that
// token would sign in with the role of the first.
fn check_role_codes(text: Str) {
  for line in text.lines() {
    [name, code, ..] = line.words().list()[..] else continue
    if not name.starts_with("#") and not Role.all.any(role => code.to_int() == role.code) {
      fail config.exit_error(2, "the role of {name} isn't 1, 2 or 3")
    }
  }
}

pub fn Roster.sign_in(self, socket: net.Conn, token: Str) -> auth_throttle.Outcome<Caller> {
  match auth_throttle.verify_token_text(socket, token, @tokens) {
    :valid(name) => {
      party = Party.of(name) else panic("load checked every name")
      :valid(Caller { name: party, role: @roles[party] })
    }
    :invalid => :invalid
    :try_later => :try_later
  }
}

// Only clerks and couriers can hold a pouch.
pub fn Roster.can_receive(self, party: Party) -> Bool {
  @roles.get(party) is some(:clerk | :courier)
}
