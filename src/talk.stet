// Handles one connection. A command gets its reply only once its change is on disk.
import error
import net
import server/listener
import server/rules
import ./console { Session }
import ./protocol { Command, Reply, Request, encode_error }
import ./refusals { Refusal }
import ./state { database }

const max_line_size = 1_024

pub const options: listener.Options = listener.Options {
  idle_timeout: 1h,  // There's a person at the other end.
  request_read_timeout: 5m,
  shutdown_timeout: 4s,
  files_per_connection: 0,
  memory_per_connection: 2 << 20,  // for a long reply, and the trial that was last shown
}

pub fn handle_connection(edit connection: listener.Connection) {
  var session = Session {}, is_stranger = true
  connection.send(Reply { summary: "ad stacker; type help" }.encode())
  loop {
    connection.mark_idle()  // A shutdown doesn't wait for a connection that is between requests.
    line = connection.read_line(max_line_size)
    if line.trim().is_empty() { continue }

    request = protocol.parse(line) catch refusal {
      connection.send(encode_error(refusal.message()))

      // A client that begins like this may be speaking another protocol, so its later lines mustn't
      // run as commands. Once it has sent a request, it's only a typing mistake.
      if refusal is :unknown_command and is_stranger { return }
      continue
    }

    is_stranger = false
    connection.send(respond(edit session, request))
    if request is :quit { return }
  }
}

fn respond(edit session: Session, request: Request) -> Text {
  {
    match request {
      :query(query) => session.answer(database.state(), query).encode()
      :command(command) => run_and_save(edit session, command).encode()
      :quit => Reply { summary: "bye" }.encode()
    }
  } catch e {
    match e {
      Refusal(refusal) => encode_error(refusal.message())
      error.Error(failure) => {
        Log.line("can't save a change: {failure}")
        if failure.had_no_effect() { return encode_error("not saved; try later") }
        encode_error("that may not have been saved; check before you repeat it")
      }
    }
  }
}

// The session changes only if the command was saved.
fn run_and_save(edit session: Session, command: Command) -> Reply {
  (after, reply) = database.change(rules.no_caller(), (state, _) => {
    var draft = copy session
    answer = draft.run(edit state, command)
    (draft, answer)
  })

  session = after
  reply
}

pub fn send_goodbye(socket: net.Conn, reason: listener.EndReason) {
  message = match reason {
    :full => "the server is full"
    :draining => "the server is stopping"
    :idle => "idle for too long"
    :too_long => "that line is too long"
    :stopped(_) | :closed | :aborted => return
  }

  _ = Net.write(socket, encode_error(message))
}
