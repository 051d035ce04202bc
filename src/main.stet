// gateway --listen HOST:PORT [--data DIR]
//
// An MQTT-SN 1.2 gateway that holds messages for sleeping clients.
import cli
import net
import serving
import system
import tasks
import server/saved_state
import ./state { database }
import ./udp

// Ending a session that has been sent every topic's setpoint writes about 5 MB, and one change may
// end 16 of them.
const max_change_bytes = 128 << 20

data Options is cli.Cli {
  listen: net.Address,  // the UDP address that clients send to
  data: cli.File?,      // the folder that holds the sessions (data by default)
}

fn run(address: net.Address) {
  _serving = serving.begin()
  tasks.cancel_when(() => udp.serve(address), () => { _ = Signal.wait_for_term() })
}

// The exit code is 2 for a bad option, 3 if the data is in use, 4 if it's damaged, and 1 for any
// other failure.
fn main() {
  system.private_file_modes()  // so that this machine's other users can't read what it saves
  options = cli.read<Options>("gateway")
  data: Path = options.data?.path() else "data"
  with saved_state.Store = database.open_in(data, saved_state.Options { max_change_bytes }) {
    database.upkeep().run(() => run(options.listen))
  }
}
