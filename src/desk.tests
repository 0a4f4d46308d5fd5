// A console with no network or disk, for the other tests to type at.
import ./console { Session }
import ./layouts { Layout }
import ./protocol
import ./state { State }

pub data Desk { state: State = State.new(), session: Session = Session {} }

// Each of these lines has to be accepted.
pub fn desk_after(lines: [Str]) -> Desk {
  var desk = Desk {}
  for line in lines { desk.accepts(line) }

  desk
}

// The same, for lines that are separated by `;` or a line break.
pub fn desk_after_typing(script: Str) -> Desk {
  desk_after(script.lines().flat_map(line => line.split(';').list()))
}

pub fn Desk.accepts(edit self, line: Str) {
  reply = @send(line)
  expect not reply.starts_with("error")
}

// As in the server, a refused request's edits are discarded.
pub fn Desk.send(edit self, line: Str) -> Text {
  var draft = copy self
  reply = draft.respond(line) catch refusal { return "error {refusal.message()}" }
  self = draft
  reply.encode().trim_end()
}

fn Desk.respond(edit self, line: Str) -> protocol.Reply {
  match protocol.parse(line) {
    :query(query) => @session.answer(@state, query)
    :command(command) => @session.run(edit @state, command)
    :quit => panic("a desk has no connection to close")
  }
}

pub fn Desk.layout(self) -> Layout {
  @state.edition(@session.edition else panic("no edition is open")).layout
}
