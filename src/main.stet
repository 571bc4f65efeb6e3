// airtime --listen HOST:PORT --tower FILE --tokens FILE
//
// A UDP relay that shares a wireless tower among its customers by transmission time.
//
// A guard that failed would stop the relay for the whole tower, so they all have to be proved.
must only panic explicitly

import cli
import io
import net
import serving
import settings
import tasks
import server/config
import ./plan { Plan }
import ./relay { Relay }
import ./report { Readings }
import ./sessions { Caller, Sessions }
import ./tower { Tower }

// There's no way around the checks that src/relay.stet claims of these functions.
claim never uses Tower.accept except [Relay.run]
claim never uses Tower.advance_to except [Relay.catch_up]
claim never uses Tower.note_send_error except [Relay.catch_up]
claim never uses Tower.set_link except [Relay.run]
claim never uses Tower.set_shares except [Relay.run]
claim never uses Tower.note_realigned except [Relay.run]
claim never uses Readings.page except [Relay.run]
claim never uses Relay.run except [Relay.handle]
claim never uses Sessions.offer except [Relay.join]
claim never uses Sessions.admit except [Relay.handle]
claim never uses Sessions.end except [Relay.run, Sessions.admit]

data Options is cli.Cli {
  listen: net.Address,  // where callers send their datagrams
  tower: cli.File,      // the antennas and their customers, in JSON
  tokens: cli.File,     // who may call
}

fn check_token_names(tokens: config.Tokens, tower: Tower) {
  for name in tokens.names() {
    caller = Caller.from_name(name)
      else fail settings.invalid("--tokens", "{name} must end in /home, /network or /operator")
    if caller.role is :end(_) and tower.place_of(caller.name) is none {
      fail settings.invalid("--tokens", "{name} names no customer of the tower")
    }
  }
}

// The exit code is 2 for a bad option or file, and 1 for any other failure.
fn main() -> u8 {
  options = cli.read<Options>("airtime")
  plan = settings.json_file<Plan>(options.tower.path())
  if plan.problem() is some(problem) { fail settings.invalid("--tower", problem) }
  tokens = config.tokens_from_file(options.tokens.path())
  tower = Tower(plan, seed: Random.below(1 << 62))
  check_token_names(tokens, tower)

  _serving = serving.begin()
  var relay = Relay(net.listen_udp(options.listen.host, options.listen.port), tokens, tower)
  Console.line("listening on {options.listen}")
  was_told_to_stop = tasks.cancel_when(() => relay.serve(), () => { _ = Signal.wait_for_term() })
  if was_told_to_stop { 0 } else { io.report(1, "airtime: the socket failed") }
}
