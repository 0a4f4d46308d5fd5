// A console with no network or disk, for the other tests to type at.
import ./console { Session }
import ./editions { Edition }
import ./layouts { Layout }
import ./moves { Move }
import ./protocol
import ./state { State }

pub data Desk { state: State = State.new(), session: Session = Session {} }

pub fn desk_after(script: Str) -> Desk {
  var desk = Desk {}
  desk.accepts(script)
  desk
}

// Types each command of the script, which has to be accepted. A `;` or a line break separates them.
pub fn Desk.accepts(edit self, script: Str) {
  for line in script.lines().flat_map(row => row.split(';').list()) {
    reply = @send(line)
    expect not reply.starts_with("error")
  }
}

// As in the server, a refused request's edits are discarded.
pub fn Desk.send(edit self, line: Str) -> Text {
  var draft = copy self
  reply = draft.respond(line) catch refusal { return "error {refusal.message()}" }
  self = draft
  reply.encode().trim_end()
}

fn Desk.respond(edit self, line: Str) -> protocol.Reply {
  match protocol.parse(line) {
    :query(query) => @session.answer(@state, query)
    :command(command) => @session.run(edit @state, command)
    :quit => panic("a desk has no connection to close")
  }
}

pub fn Desk.edition(self) -> Edition {
  @state.edition(@session.edition else panic("no edition is open"))
}

pub fn Desk.layout(self) -> Layout { @edition().layout }

// Each ad is a name, the rest of its booking, and a column. They're booked and put on the page in
// this order, and none is left pinned.
pub fn Desk.lay_out(edit self, page: Int, ads: [(Str, Str, Int)]) {
  @accepts("page {page}")
  for (name, booking, column) in ads { @accepts("book {name} {booking}; pin {name} {column}") }
  for (name, _, _) in ads { @accepts("unpin {name}") }

  @accepts("done")
}

// The page that each ad goes to, if any.
pub fn destinations(moved: [Move]) -> List<(Text, Int?)> {
  moved.map(move => ("{move.ad.name}", move.to.map(spot => Int(spot.page))))
}
