// The README's examples run as shown.
import server/scenarios { CommandResult }
import ../main { rehearse, run }

with scenarios

const readme: Str = embed "../../README.md"

// The README's indented block that follows these words.
fn block_after(words: Str) -> Text {
  (_, some(rest)) = readme.cut_text("{words}\n\n") else panic("the README lacks those words")
  var block = ""
  for line in rest.lines() {
    if not line.is_empty() and not line.starts_with("    ") { break }
    block += "{line.trim_prefix("    ")}\n"
  }

  "{block.trim_end()}\n"
}

test "the README's rush prints the report that's shown under it" {
  commands = block_after("down for a while.")
  options = commands.strip_prefix("stet build\ntmp/main ") else panic("it builds, and then runs")
  expect run(options.trim()) == CommandResult { stdout: block_after("It prints this report.") }
}

test "the README's script tells the story that's shown under it" {
  options = "--backups 1 --list-carts"
  expect rehearse(block_after("With this in sale.txt,"), options)
    == CommandResult { stdout: block_after("`tmp/main --script sale.txt {options}` prints") }
}
