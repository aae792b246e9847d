// watch-hub --port PORT
//
// Turns the memory writes that an emulator publishes into named value changes for its tools.
// README.md gives the protocol.
import cli
import net
import tasks
import server/listener
import ./hub { Hub }
import ./talk { SharedHub }

data Options is cli.Cli {
  port: net.Port,  // where the emulator and the tools connect
}

// The exit code is 2 for a bad option, and 1 for any other failure.
fn main() {
  Options { port } = cli.read<Options>("watch-hub")
  with SharedHub = Hub() {
    has_listened = listener.serve(
      "127.0.0.1",  // There's no sign-in, so other machines are kept out.
      port,
      talk.options,
      number => Console.line("listening on 127.0.0.1:{number}"),
      connection => talk.handle_connection(edit connection),
      talk.send_goodbye,
      background: talk.review_paces,
    )
    if not has_listened { tasks.quit(1) }
  }
}
