import cli
import io
import ./audit
import ./report
import ./rush { Rush, Settings }

fn main() -> u8 {
  // A rush exits with 0 if it passed its audit, and otherwise with 1.
  claim if cli.read returned _ {
    result == if audit.check returned _ { 0 } else { 1 }
  }

  settings = cli.read<Settings>("rush") catch e { return cli.report(e) }
  conclude(rush.run(settings))
}

// Prints the report and the audit's verdict, and returns the exit code.
fn conclude(finished: Rush) -> u8 {
  Console.print(report.summary(finished))
  if finished.settings.list_carts { Console.print(report.final_carts(finished)) }

  audit.check(finished) catch violation {
    return io.report(1, "rush: the audit failed: {violation.message}")
  }

  Console.print(
    "Audit passed: every update was kept exactly once, and no read was stale or undone."
  )
  0
}
