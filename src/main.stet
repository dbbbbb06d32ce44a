// SENSOR_TOKEN=… notebook --sensors HOST:PORT --port PORT [--data FOLDER]
//
// A notebook for a heat pump's season. README.md describes the protocols.
import cli
import net
import system
import tasks
import server/config
import server/listener
import server/saved_state
import server/saved_state_disk
import ./collector
import ./history
import ./state { database }
import ./talk

data Options is cli.Cli {
  sensors: net.Address,  // the UDP address where the sensors send their readings
  port: net.Port,        // the TCP port where the owner connects, on this machine only
  data: cli.File?,       // the folder that holds the notebook (data by default)
}

fn serve(options: Options, tokens: config.Tokens) {
  socket = net.listen_udp(options.sensors.host, options.sensors.port)
  has_listened = listener.serve(
    "127.0.0.1",
    options.port,
    talk.options,
    port => Console.line("ready on port {port}"),
    connection => talk.handle_connection(edit connection),
    talk.send_goodbye,
    background: () => {
      _ = tasks.all(() => collector.run(socket, tokens), () => history.keep_settled())
    },
  )
  if not has_listened { tasks.quit(1) }
}

fn main() {
  system.private_file_modes()  // The readings show when somebody is at home.
  options = cli.read<Options>("notebook")
  tokens = collector.read_token()
  data: Path = options.data?.path() else "data"
  with saved_state.Store = saved_state_disk.open_in(database, data) {
    database.upkeep().run(() => serve(options, tokens))
  }
}
