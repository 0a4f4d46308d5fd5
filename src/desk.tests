// A console with no network or disk, for the other tests to type at.
import ./console { Session }
import ./layouts { Layout }
import ./protocol
import ./state { State }

pub data Desk { state: State = State.new(), session: Session = Session {} }

pub fn desk_after(script: Str) -> Desk {
  var desk = Desk {}
  desk.accepts(script)
  desk
}

// Types each command of the script, which has to be accepted. A `;` or a line break separates them.
pub fn Desk.accepts(edit self, script: Str) {
  for line in script.lines().flat_map(row => row.split(';').list()) {
    reply = @send(line)
    expect not reply.starts_with("error")
  }
}

// As in the server, a refused request's edits are discarded.
pub fn Desk.send(edit self, line: Str) -> Text {
  var draft = copy self
  reply = draft.respond(line) catch refusal { return "error {refusal.message()}" }
  self = draft
  reply.encode().trim_end()
}

fn Desk.respond(edit self, line: Str) -> protocol.Reply {
  match protocol.parse(line) {
    :query(query) => @session.answer(@state, query)
    :command(command) => @session.run(edit @state, command)
    :quit => panic("a desk has no connection to close")
  }
}

pub fn Desk.layout(self) -> Layout {
  @state.edition(@session.edition else panic("no edition is open")).layout
}
