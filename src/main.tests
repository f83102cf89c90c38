// The helpers that run the whole command, for the tests in end_to_end/. The one test here needs a
// private function of main.stet.
import server/scenarios { CommandResult, run_command, write_file }

pub const verdict =
  "Audit passed: every update was kept exactly once, and no read was stale or undone."

with scenarios

// Runs the command on a simulated machine that has these files.
pub fn run(arguments: Str, files: [(Str, [u8])] = []) -> CommandResult {
  var ended = CommandResult {}
  scenarios.run(main, autostart: false, () => {
    for (name, contents) in files { write_file(name, contents) }
    ended = run_command(arguments)
  })

  ended
}

pub fn rehearse(script: Str, options: Str = "") -> CommandResult {
  run("--script sale.txt {options}", [("sale.txt", script)])
}

// How a run ends that prints this text and then passes its audit.
pub fn passed_with(text: Str) -> CommandResult { CommandResult { stdout: "{text}\n\n{verdict}\n" } }

pub fn refused_with(reason: Str) -> CommandResult {
  CommandResult { exit_code: 2, stderr: "rush: {reason}\n" }
}

// No finished rush fails its audit, so this one stops before the backups have its first update.
fn conclude_too_soon() -> u8 {
  var unfinished = Rush(Settings {})
  while unfinished.simulation.cluster.primary.ledger.log.is_empty() { unfinished.step() }
  conclude(unfinished)
}

test "a failed audit exits with 1, and says why" {
  scenarios.run(conclude_too_soon, autostart: false, () => {
    failed = run_command("")
    expect failed.exit_code == 1
    expect failed.stderr == "rush: the audit failed: a backup's log differs from the primary's\n"
    expect failed.stdout.starts_with("A rush of") and not failed.stdout.contains("Audit passed")
  })
}
