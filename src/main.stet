import cli
import io
import ./audit { Violation }
import ./rehearsal
import ./report
import ./rush { Rush, Settings }
import ./script

fn main() -> u8 {
  // A rush exits with 0 if it passed its audit, and otherwise with 1.
  claim if cli.read returned _ and run_script never called {
    result == if audit.check returned _ { 0 } else { 1 }
  }

  settings = cli.read<Settings>("rush") catch e { return cli.report(e) }
  if settings.script is some(file) { return run_script(file.path(), settings) }
  conclude(rush.run(settings))
}

// Prints the report and the audit's verdict, and returns the exit code.
fn conclude(finished: Rush) -> u8 {
  Console.print(report.summary(finished))
  if finished.settings.list_carts {
    Console.print(report.final_carts(finished.simulation.cluster))
  }

  audit.check(finished) catch violation { return report_failure(violation) }
  report_pass()
}

fn run_script(path: Path, settings: Settings) -> u8 {
  // A script that can't be read or has a bad line prints no story, and exits with 2.
  claim before Console.print(_) { script.parse returned _ }
  claim result
    == if audit.check_rehearsal returned _ { 0 } else if script.parse returned _ { 1 } else { 2 }

  source = io.read(path) catch e { return io.report(2, "rush: {e}") }
  written = script.parse(source, settings.witnesses, settings.backups) catch bad {
    return io.report(2, "rush: line {bad.line}: {bad.problem.message}")
  }

  finished = rehearsal.run(written)
  story = report.story(finished.story)
  if not story.is_empty() { Console.print(story) }
  if settings.list_carts { Console.print(report.final_carts(finished.stage.cluster)) }
  audit.check_rehearsal(written, finished) catch violation { return report_failure(violation) }
  report_pass()
}

fn report_failure(violation: Violation) -> u8 {
  claim result == 1

  io.report(1, "rush: the audit failed: {violation.message}")
}

fn report_pass() -> u8 {
  Console.print(
    "Audit passed: every update was kept exactly once, and no read was stale or undone."
  )
  0
}
