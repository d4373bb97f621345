// Handles one connection. It passes each request to hikers.stet or publishers.stet, and tells the
// client if that fails.
import error
import net
import serving
import server/auth_throttle
import server/config
import server/listener { Connection }
import server/saved_state
import ./hikers
import ./lines
import ./publishers { Publisher }
import ./refusal { Refusal }
import ./replies
import ./requests { Command }

pub const options: listener.Options = listener.Options {
  request_read_timeout: 2m,
  shutdown_timeout: 4s,

  // Heavy work waits in turns.stet. The listener's own line would put small requests behind it.
  queues_new_callers: false,
}

// Whom a connection is serving, which decides what it's told if memory runs out. A publisher counts
// as a hiker while it runs one of the hikers' commands, whose reply may be partly sent.
type Caller = hiker | publisher

// The runtime keeps this for `send_goodbye`, since a stopped connection loses its variables.
const caller_note = serving.Note.new(:connection)

// `command` is none between requests.
fn note_caller(publisher: Publisher?, command: Command?) {
  is_hiker = publisher is none or command is some(:list | :plan | :update)
  caller_note.set(Int(if is_hiker { Caller.hiker } else { Caller.publisher }))
}

fn noted_caller() -> Caller { Caller.all[caller_note.get()] }

spec fn has_given_token() -> Bool { auth_throttle.verify_token_text returned :valid(_) }

pub fn handle_connection(edit connection: Connection, tokens: config.Tokens) {
  // A connection changes nothing until it has given a valid token, whatever commands are added.
  claim before saved_state.Database.change(_, _, _) { has_given_token() }
  claim never uses saved_state.Store except [
    saved_state.Database.change,
    saved_state.Database.state,
  ]

  var publisher: Publisher? = none
  loop {
    answer_request(edit connection, tokens, edit publisher) catch e {
      match e {
        listener.EndReason(reason) => fail reason
        Refusal(reason) => {
          connection.send(replies.refusal(reason))

          // The rest of such a request is unread, and mustn't be taken for commands.
          if reason is :bad | :denied { return }
        }
        error.Error(failure) if failure.cause is :no_memory => {
          Log.line("memory was short: {failure}")
          connection.send(replies.refusal(:busy))
        }
        error.Error(failure) => {
          Log.line("the store failed: {failure}")
          return connection.send("ERR down\n")
        }
      }
    }
  }
}

// The listener calls this whenever a connection ends, unless handle_connection returned normally.
pub fn send_goodbye(socket: net.Conn, reason: listener.EndReason) {
  match reason {
    :full | :stopped(:memory) if noted_caller() is :publisher => {
      Log.line("memory was short: a publisher's connection was ended")
      _ = Net.write(socket, replies.refusal(:busy))
    }
    :full => _ = Net.write(socket, replies.refusal(:busy))
    :too_long => _ = Net.write(socket, replies.refusal(:bad))
    :draining | :idle | :stopped(_) | :closed | :aborted => {}
  }
}

fn answer_request(edit connection: Connection, tokens: config.Tokens, edit publisher: Publisher?) {
  match read_command(edit connection, publisher) {
    :auth(token) => {
      publisher = publishers.sign_in(connection.socket, token, tokens)
      connection.send("OK\n")
    }
    :put(size, checksum) =>
      publishers.put(edit connection, publisher else fail Refusal.denied, size, checksum)
    :publish(edition) =>
      publishers.publish(edit connection, publisher else fail Refusal.denied, edition)
    :list => hikers.answer_list(edit connection)
    :plan => hikers.answer_plan(edit connection)
    :update => hikers.answer_update(edit connection)
  }
}

fn read_command(edit connection: Connection, publisher: Publisher?) -> Command {
  note_caller(publisher, none)
  connection.mark_idle()  // A shutdown doesn't wait for a connection that is between requests.
  command = requests.parse_command(connection.read_line(lines.max_line_size))
  note_caller(publisher, command)
  command
}
