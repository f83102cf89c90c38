import cli
import io
import ./audit
import ./report
import ./rush { Settings }

fn main() -> u8 {
  settings = cli.read<Settings>("rush") catch e { return cli.report(e) }
  finished = rush.run(settings)
  Console.print(report.summary(finished))
  if settings.list_carts { Console.print(report.final_carts(finished)) }

  audit.check(finished) catch violation {
    return io.report(1, "rush: the audit failed: {violation.message}")
  }

  Console.print(
    "Audit passed: every update was kept exactly once, and no read was stale or undone."
  )
  0
}
