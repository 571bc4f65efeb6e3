// airtime --listen HOST:PORT --tower FILE --tokens FILE
//
// A UDP relay that shares a wireless tower among its customers by transmission time.
import cli
import io
import net
import serving
import settings
import tasks
import server/config
import ./plan { Plan }
import ./relay { Relay }

data Options is cli.Cli {
  listen: net.Address,  // where callers send their datagrams
  tower: cli.File,      // the antennas and their customers, in JSON
  tokens: cli.File,     // who may call
}

// The exit code is 2 for a bad option or file, and 1 for any other failure.
fn main() -> u8 {
  options = cli.read<Options>("airtime")
  plan = settings.json_file<Plan>(options.tower.path())
  if plan.problem() is some(problem) { fail settings.invalid("--tower", problem) }
  tokens = config.tokens_from_file(options.tokens.path())

  _serving = serving.begin()
  var relay = Relay(net.listen_udp(options.listen.host, options.listen.port), tokens)
  Console.line("listening on {options.listen}")
  was_told_to_stop = tasks.cancel_when(() => relay.serve(), () => { _ = Signal.wait_for_term() })
  if was_told_to_stop { 0 } else { io.report(1, "airtime: the socket failed") }
}
