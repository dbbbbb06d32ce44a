// SENSOR_TOKEN=… notebook --sensors HOST:PORT --port PORT [--data FOLDER]
//
// A notebook for a heat pump's season. README.md describes the protocols.
import cli
import cores
import net
import system
import tasks
import server/listener
import server/saved_state
import server/saved_state_disk
import ./collector
import ./history
import ./sensor_socket { Exchange, Thread }
import ./state { database }
import ./talk

data Options is cli.Cli {
  sensors: net.Address,  // the UDP address where the sensors send their readings
  port: net.Port,        // the TCP port where the owner connects, on this machine only
  data: cli.File?,       // the folder that holds the notebook (data by default)
}

fn serve(options: Options) {
  sensor_socket.open()
  has_listened = listener.serve(
    "127.0.0.1",
    options.port,
    talk.options,
    port => Console.line("ready on port {port}"),
    connection => talk.handle_connection(edit connection),
    talk.send_goodbye,
    background: () => {
      _ = tasks.all(() => collector.run(), () => history.keep_settled())
    },
  )
  if not has_listened { tasks.quit(1) }
  sensor_socket.close()
}

fn main() {
  system.private_file_modes()  // The readings show when somebody is at home.
  options = cli.read<Options>("notebook")
  tokens = sensor_socket.read_token()
  data: Path = options.data?.path() else "data"
  with saved_state.Store = saved_state_disk.open_in(database, data) {
    with Exchange = sensor_socket.Queues(), Thread = cores.Crew<sensor_socket.Job>.new() {
      database.upkeep().run(
        () => cores.with_threads(
          Thread,
          () => serve(options),
          _ => sensor_socket.run(options.sensors, tokens),
        )
      )
    }
  }
}
