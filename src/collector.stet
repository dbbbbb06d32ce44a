// Saves the sensors' datagrams, and confirms each one once its readings are on disk.
import tasks
import server/rules
import ./datagrams { Batch, Refusal }
import ./sensor_socket { Datagram }
import ./state { State, database }

// While this many are being saved, the others wait their turn.
const max_unsaved_datagrams = 64

// Runs until it's canceled.
pub fn run() {
  tasks.workers<Datagram>(
    max_tasks: max_unsaved_datagrams,
    limits: tasks.request_limits,
    () => sensor_socket.next_datagram(),
    datagram => handle_datagram(datagram),
  )
}

fn handle_datagram(datagram: Datagram) {
  reply = save(datagrams.parse(datagram.lines, datagram.arrived)) catch failure {
    Log.line("can't save readings: {failure}")
    "retry"
  }

  sensor_socket.reply(datagram.sender, reply)
}

fn save(batch: Batch) -> Text {
  database.change(rules.no_caller(), (state, _) => record_batch(edit state, batch)).confirmation()
}

// Returns the batch with its conflicts refused.
fn record_batch(edit state: State, batch: Batch) -> Batch {
  // Every line that the reply counts is saved, with the value that was sent.
  claim every line in result.accepted { state.has(line.reading) }

  // Only a conflict is refused here, and each line is counted once.
  claim every line in batch.accepted {
    result.accepted.has(line) or state.conflicts_with(line.reading)
  }

  claim result.accepted.size + result.refusals.size == batch.accepted.size + batch.refusals.size

  var recorded = Batch { refusals: batch.refusals }
  for line in batch.accepted {
    if state.record(line.reading) {
      recorded.accepted.push(line)
    } else {
      recorded.refusals.push(Refusal { line_number: line.number, problem: :conflict })
    }
  }

  recorded
}
