// Handles one connection: it sends what's in the client's outbox, and carries out each line.
import net
import shared_state { Tx }
import tasks
import server/listener
import ./commands { Command }
import ./newcomer { max_silence, Newcomer, Verdict }
import ./outbox { max_backlog }
import ./refusal { Refusal }
import ./state { output_for, Shared, State }

const max_line_size = 1024

const greeting = """
  Welcome to The Chore Fortune Teller.
  > Type join HOUSE NAME, with the same HOUSE as your housemates, or help.
  """

pub const options: listener.Options = listener.Options {
  idle_timeout: max_silence,
  read_timeout: 5m,
  shutdown_timeout: 4s,
  files_per_connection: 0,
  // The listener works out how many connections fit from this estimate: one backlog being sent
  // while the next builds up. It isn't a bound, since each outbox may also hold a week's moves.
  memory_per_connection: 2 * max_backlog,
  limits: tasks.Limits { cpu: :per_slice(10s), memory: 4 << 20 },
}

// However the connection ends, even in a panic, its Session is dropped, and that runs the cleanup.
unique type Session { client: Int } cleanup disconnect(client)

fn disconnect(client: Int) {
  shared_state.change(Shared, (state, tx) => state.disconnect(edit tx, client))
}

pub fn handle_connection(edit connection: listener.Connection) {
  session = Session { client: shared_state.change(Shared, (state, _) => state.connect()) }
  connection.send("{greeting}\n")
  var newcomer = Newcomer()
  loop {
    outbox = shared_state.change(Shared, (state, _) => state.take_outbox(session.client))
    connection.send(outbox.text)
    if outbox.is_last { return }

    // A housemate may only be listening. TCP keepalive drops a connection that has died.
    is_housemate = shared_state.read(Shared, state => state.is_in_a_house(session.client))
    if is_housemate { connection.idle_timeout = forever }

    connection.mark_idle()
    serve_next_line(edit connection, session.client) catch Refusal(refusal) {
      verdict = if is_housemate { Verdict.may_stay } else { newcomer.judge(refusal) }
      if refusal is :too_long and verdict is :may_stay { connection.skip_line() }
      shared_state.change(Shared, (state, tx) => {
        redo_upkeep(edit state, edit tx, session.client)
        refuse(edit state, edit tx, session.client, refusal, verdict)
      })
    }
  }
}

// Reads a line and carries it out, unless there's something to send first.
fn serve_next_line(edit connection: listener.Connection, client: Int) {
  line = next_line(edit connection, client) catch :too_long { fail Refusal.too_long }
  command = commands.parse(line else return)
  shared_state.change(Shared, (state, tx) => run_command(edit state, edit tx, client, command))
}

// Returns none if there's something to send first.
fn next_line(edit connection: listener.Connection, client: Int) -> List<u8>? {
  connection.read_line_or(
    max_line_size,
    output_for(client),
    () => shared_state.read(Shared, state => state.has_output(client)),
  )
}

fn run_command(edit state: State, edit tx: Tx, client: Int, command: Command) fails Refusal {
  state.hear_from(edit tx, client)
  match command {
    :nothing => {}
    :help => state.tell(edit tx, client, commands.help_text)
    :quit => state.quit(edit tx, client)
    :join(house, name) => state.join(edit tx, client, house, name)
    :rejoin(house, name, key) => state.rejoin(edit tx, client, house, name, key)
    :act(action) => state.act(edit tx, client, action)
  }
}

// A refusal undoes all that run_command did, including two things that should last. Any line stops
// the client's stand-in, and every refused join would otherwise forget the same old houses again.
fn redo_upkeep(edit state: State, edit tx: Tx, client: Int) {
  state.hear_from(edit tx, client)
  state.forget_old_houses()
}

fn refuse(edit state: State, edit tx: Tx, client: Int, refusal: Refusal, verdict: Verdict) {
  match verdict {
    :may_stay => state.tell(edit tx, client, "Sorry, {refusal.message}")
    :thrown_out(farewell) => state.dismiss(edit tx, client, farewell)
  }
}

// The listener calls this whenever a connection ends, unless handle_connection returned normally.
pub fn send_goodbye(socket: net.Conn, reason: listener.EndReason) {
  _ = Net.write(socket, match reason {
    :full => "The server is full. Try again later.\n"
    :draining => "The server is stopping.\n"
    :idle => "You were silent for too long.\n"
    :too_long => return  // handle_connection answers that itself.
    :stopped(_) | :closed | :aborted => return
  })
}
