// Runs the built server, with real sockets, many designers and the largest edition.
import exec
import net
import settings
import tasks
import unix

// Sends the lines on a new connection, and returns all that the server says.
fn converse(port: net.Port, lines: [Text]) -> Text {
  socket = net.connect("127.0.0.1", port)
  socket.add("{lines.join("\n")}\nquit\n".bytes)
  var received = List<u8>()
  while socket.next() is some(chunk) { received.extend(chunk) }

  received.utf8_lossy()
}

// Ten designers overbook the largest edition at once, with more than could ever fit.
fn try_the_largest_edition(port: net.Port) {
  _ = converse(port, ["new sunday 128 16x1000", "color left", "rivals firm1 firm2"])
  replies = tasks.map_index(10, designer => {
    bookings = List.filled_by(101, i => booking(designer * 101 + i))
    converse(port, ["open sunday", bookings.join("\n")])
  })

  if replies.sum(reply => reply.count("ok booked")) != 1_000 { panic("the quota isn't 1,000 ads") }

  changes = converse(port, ["open sunday", "stack", "page 2", "pages 120", "accept"])
  if changes.count("\nok ") != 6 { panic("a command was refused") }

  listed = converse(port, ["open sunday", "list"])
  (placed, blocked) = (listed.count("): page "), listed.count("): BLOCKED: "))
  if placed < 240 or placed + blocked != 1_000 { panic("ads are missing") }
}

// Half of that edition is released, and the rest is stacked again and cut.
fn try_releasing_pages(port: net.Port) {
  changes = converse(port, ["open sunday", "release 1-60", "stack", "pages 80", "accept"])
  if changes.count("\nok ") != 6 { panic("a command was refused") }

  released = released_lines(changes)
  dummy = converse(port, ["open sunday", "dummy"])
  if released.size != 60 or released_lines(dummy) != released { panic("a released page changed") }
}

// Every ad in that edition is corrected, and none of them moves.
fn try_correcting_every_ad(port: net.Port) {
  before = converse(port, ["open sunday", "list"])
  for batch in 0..10 {
    corrections = List.filled_by(101, i => correction(batch * 101 + i))
    _ = converse(port, ["open sunday", corrections.join("\n")])
  }

  after = converse(port, ["open sunday", "list"])
  if after.count("(new-firm") != 1_000 { panic("an ad wasn't corrected") }
  if placed_lines(after.replace("(new-", "(")) != placed_lines(before) { panic("an ad moved") }
}

// Two full pages are cut to one. The ordinary ads all give way, apart from the one that's pinned.
fn try_a_crowded_trial(port: net.Port) {
  _ = converse(port, ["new crowded 4 16x1000", "news 100 right"])
  for batch in 0..10 {
    promise = if batch < 5 { "any" } else { "back" }
    bookings: List<Text> = List.filled_by(100, i => "book ad{batch * 100 + i} x 1x20 {promise}")
    _ = converse(port, ["open crowded", bookings.join("\n")])
  }

  _ = converse(port, ["open crowded", "page 2", "pin ad0", "done", "stack", "pages 2", "accept"])
  listed = converse(port, ["open crowded", "list"])
  if listed.count("back): page 2") != 479 or listed.count("any): page 2") != 1 {
    panic("the wrong ads gave way")
  }
}

// 998 ads stand on one more, which slides along under them, and is then swapped out.
fn try_moving_under_a_tower(port: net.Port) {
  _ = converse(port, ["new tower 2 16x1000", "news 0", "book base x 15x1 2", "book ad0 x 9x1 2"])
  _ = converse(port, ["open tower", "page 2", "pin base 1", "pin ad0 4", "unpin base"])
  bookings: List<Text> = List.filled_by(997, i => "book ad{i + 1} x 9x1 2")
  for batch in bookings.chunks(100) { _ = converse(port, ["open tower", batch.join("\n")]) }

  stacked = converse(port, ["open tower", "stack", "book other x 10x1"])
  moved = converse(port, ["open tower", "page 2", "pin base 2", "unpin base", "swap base other"])
  if not stacked.contains("999 of 999") or moved.contains("\nerror ") or moved.count(" -> ") != 3 {
    panic("the tower was disturbed")
  }
}

fn correction(number: Int) -> Text { "advertiser ad{number} new-firm{number % 50}" }

fn placed_lines(replies: Str) -> List<Str> {
  replies.lines().filter(line => line.contains("): page "))
}

fn released_lines(replies: Str) -> List<Str> {
  replies.lines().filter(line => line.contains(": released, "))
}

fn booking(number: Int) -> Text {
  color = if number % 7 == 0 { "color" } else { "" }
  "book ad{number} firm{number % 50} {1 + number % 16}x{1 + number * 37 % 500} {color}"
}

fn main() {
  program = Env.get("PROGRAM") else panic("PROGRAM isn't set")
  port = settings.port("PORT") else panic("PORT isn't set")
  command = exec.any_program(program, ["--listen", "127.0.0.1:{port}"])
  :started(server) = exec.start(command, exec.Start { output: :pipe, error: :inherit })
    else panic("the server didn't start")
  if Exec.stream(server, :output)?.next() is none { panic("the server didn't start") }

  replies = tasks.map_index(100, i => converse(port, ["new paper-{i} 8"]))
  if not replies.all(reply => reply.contains("ok opened")) { panic("an edition was refused") }
  if not converse(port, ["editions"]).contains("ok 100 editions") { panic("an edition was lost") }

  try_the_largest_edition(port)
  try_releasing_pages(port)
  try_correcting_every_ad(port)
  try_a_crowded_trial(port)
  try_moving_under_a_tower(port)

  // On Windows, :term is a kill.
  stopped = exec.stop(server, :term, 10s)
  if stopped is not :exited(0) and Process.system() is not :windows {
    panic("the server didn't stop cleanly")
  }
}
