// Takes the sensors' datagrams, and confirms each one once its readings are on disk.
import net
import settings
import tasks
import server/auth
import server/config
import server/rules
import ./calendar
import ./datagrams { Batch, Refusal }
import ./state { State, database }

const max_datagram_size = 65_535  // This is all that UDP can carry.

// While this many wait for the disk, others wait in the socket, or are dropped unconfirmed.
const max_unsaved_datagrams = 64

const whitespace = ascii_set(" \t\r\n")

data Datagram { sender: net.Peer, bytes: List<u8>, arrived: Int }

// A datagram's token ends at the first whitespace, so no sensor could send one that has any.
pub fn read_token() -> config.Tokens {
  if settings.secret("SENSOR_TOKEN") is some(token)
      and token.expose().find_in(whitespace) is not none {
    fail settings.invalid("SENSOR_TOKEN", "it can't have a space, a tab or a line break")
  }

  config.token_from_env("SENSOR_TOKEN", "sensors")
}

// Runs until it's canceled.
pub fn run(socket: net.Socket, tokens: config.Tokens) {
  tasks.workers<Datagram>(
    max_tasks: max_unsaved_datagrams,
    limits: tasks.request_limits,
    () => next_datagram(socket),
    datagram => handle_datagram(socket, tokens, datagram),
  )

  if not tasks.is_canceled() {
    Log.line("the sensors' socket failed")
    tasks.quit(1)
  }
}

fn next_datagram(socket: net.Socket) -> tasks.Next<Datagram> {
  var bytes = List<u8>()
  match Udp.receive(socket, edit bytes, max_datagram_size) {
    :ok(_, sender) => :ok(Datagram { sender, bytes, arrived: calendar.now() })
    :refused | :timed_out => :not_yet
    :closed | :canceled | :malformed => :done
  }
}

fn handle_datagram(socket: net.Socket, tokens: config.Tokens, datagram: Datagram) {
  // A stranger gets no reply, since a sender's address can be forged.
  token_size = datagram.bytes.find_in(whitespace) else datagram.bytes.size
  token = datagram.bytes[..token_size].utf8() else return
  if auth.verify_token_text(token, tokens) is none { return }

  batch = datagrams.parse(datagram.bytes[token_size..], datagram.arrived)
  reply = save(batch) catch failure {
    Log.line("can't save readings: {failure}")
    "retry"
  }

  _ = Udp.reply(socket, datagram.sender, "{reply}\n")
}

fn save(batch: Batch) -> Text {
  database.change(rules.no_caller(), (state, _) => record_batch(edit state, batch)).confirmation()
}

// Returns the batch with its conflicts refused.
fn record_batch(edit state: State, batch: Batch) -> Batch {
  // Every line that the reply counts is saved, with the value that was sent.
  claim every line in result.accepted { state.has(line.reading) }

  // Only a conflict is refused here, and each line is counted once.
  claim every line in batch.accepted {
    result.accepted.has(line) or state.conflicts_with(line.reading)
  }

  claim result.accepted.size + result.refusals.size == batch.accepted.size + batch.refusals.size

  var recorded = Batch { refusals: batch.refusals }
  for line in batch.accepted {
    if state.record(line.reading) {
      recorded.accepted.push(line)
    } else {
      recorded.refusals.push(Refusal { line_number: line.number, problem: :conflict })
    }
  }

  recorded
}
