// Starts the real main on a simulated network and clock, and tests how it starts and stops. What
// callers see in between is tested in scenes/, by subject.
import server/scenarios { checkpoint, run_command, send_sigterm }

with scenarios

pub const server_port: net.Port = 8090
const arguments = "--listen 127.0.0.1:8090 --tower tower.json --tokens tokens"
const tower_json = """
  \{"antennas": [
    \{"name": "north", "interferes_with": ["east"], "customers": [
      \{"name": "ann", "aligned_kbps": 50000},
      \{"name": "bob", "aligned_kbps": 40000}]},
    \{"name": "east", "customers": [\{"name": "cy", "aligned_kbps": 5000, "shares": 2}]}]}
  """

pub const callers: List<Text> = [
  "ann/home", "ann/network", "bob/home", "bob/network", "cy/home", "cy/network", "pat/operator",
]

pub fn token_of(caller: Str) -> Text { "the-secret-of-{caller}" }

pub fn tokens_for(names: [Text]) -> Text {
  names.map(name => "{name} 0 {token_of(name)}\n").join("")
}

pub fn with_server(scenario: fn()) { with_tokens(tokens_for(callers), scenario) }

pub fn with_tokens(tokens: Str, scenario: fn()) { with_files(tower_json, tokens, scenario) }

// These antennas don't interfere. Each customer has both callers, and Pat and Sam are operators.
pub fn with_antennas(antennas: [List<Text>], kbps: Int, scenario: fn()) {
  var entries = List<Text>(), names: List<Text> = ["pat/operator", "sam/operator"]
  for index, customers in antennas {
    plans = customers.map(name => "\{\"name\": \"{name}\", \"aligned_kbps\": {kbps}}")
    entries.push("\{\"name\": \"a{index}\", \"customers\": [{plans.join(", ")}]}")
    for name in customers { names += ["{name}/home", "{name}/network"] }
  }

  with_files("\{\"antennas\": [{entries.join(", ")}]}", tokens_for(names), scenario)
}

fn with_files(tower: Str, tokens: Str, scenario: fn()) {
  scenarios.run(
    main,
    settings: arguments.words().list(),
    files: [("tower.json", tower), ("tokens", tokens)],
    scenario,
  )
}

fn expect_refusal_to_start(tower: Str, tokens: Str, reason: Str) {
  scenarios.run(main, autostart: false, files: [("tower.json", tower), ("tokens", tokens)], () => {
    result = run_command(arguments)
    expect result.exit_code == 2
    expect result.stderr.contains(reason)
  })
}

test "a mistake in the tower's file stops the start" {
  (right, wrong, reason) = each(
    (`"bob"`, `"cy"`, "two customers are named cy"),
    (`"name": "east"`, `"name": "north"`, "two antennas are named north"),
    (`["east"]`, `["west"]`, "isn't another antenna"),
    (`["east"]`, `["north"]`, "isn't another antenna"),
    (`"bob"`, `"bob/home"`, "must be 1 to 32 letters"),
    ("40000", "99", "aligned_kbps"),
    (`"shares": 2`, `"shares": 0`, "shares"),
    ("interferes_with", "interferes", "interferes"),
  )
  expect_refusal_to_start(tower_json.replace(right, wrong), tokens_for(callers), reason)
}

test "a token for nobody stops the start" {
  (name, reason) = each(
    ("eve/home", "names no customer"),
    ("ann", "must end in"),
    ("ann/roof", "must end in"),
    ("ann/operator/roof", "must end in"),
  )
  expect_refusal_to_start(tower_json, tokens_for([name]), reason)
}

test "a token that two callers share stops the start" {
  tokens = "ann/home 0 one-secret-for-both\nbob/home 0 one-secret-for-both\n"
  expect_refusal_to_start(tower_json, tokens, "each exactly once")
}

test "a shutdown is prompt" {
  with_server(() => {
    since = checkpoint()
    send_sigterm()
    expect since.exit_codes() == [0] and checkpoint().at - since.at < 1000
  })
}
