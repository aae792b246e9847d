// watch-hub --port PORT
//
// Turns the memory writes that an emulator publishes into named value changes for its tools.
// README.md gives the protocol.
import cli
import net
import runtime
import tasks
import server/listener
import ./capacity { Places }
import ./hub { Hub }
import ./talk { SharedHub }

data Options is cli.Cli {
  port: net.Port,  // where the emulator and the tools connect
}

// The exit code is 2 for a bad option, and 1 for any other failure.
fn main() {
  Options { port } = cli.read<Options>("watch-hub")
  memory_limit = runtime.read(:memory_limit) else Int.max_value()
  places = capacity.places(memory_limit) else {
    (needed, given) = (capacity.least_memory >> 20, memory_limit >> 20)
    Log.line("watch-hub needs at least {needed} MiB of memory for one tool, and has {given} MiB")
    tasks.quit(1)
  }

  // The listener would complain of a number that's more than the process may have open.
  max_connections =
    min(capacity.max_connections(memory_limit), talk.options.effective_max_connections())
  if not serve(port, places, max_connections) { tasks.quit(1) }
}

// Runs the hub until it's shut down. Returns false if it can't listen.
fn serve(port: net.Port, places: Places, max_connections: Int) -> Bool {
  with SharedHub = Hub(places) {
    listener.serve(
      "127.0.0.1",  // There's no sign-in, so other machines are kept out.
      port,
      listener.Options { ..talk.options, max_connections },
      number => Console.line("listening on 127.0.0.1:{number}"),
      connection => talk.handle_connection(edit connection),
      talk.send_goodbye,
    )
  }
}
