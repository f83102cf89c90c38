// Describes a finished rush or rehearsal.
import sorted
import ./cart { Change, Update }
import ./cluster { Cluster }
import ./messages { Node }
import ./primary { Replay, Restored }
import ./rehearsal { Scene }
import ./rush { Crash, Rush }
import ./shopper { Outcome, Route }

pub fn summary(rush: Rush) -> Text {
  sections = [heading(rush), request_table(rush), crash_list(rush), outage_list(rush)]
  sections.filter(section => not section.is_empty()).join("\n")
}

pub fn story(scenes: [Scene]) -> Text {
  var text = "", fast = Set<Update>()  // The updates that have been acknowledged early so far.
  for scene in scenes {
    line = if scene.line is some(number) { "{number}" } else { "end" }
    if scene.freed is some(freed) {
      witnesses = freed.dropped_count.with_noun("witness", "witnesses")
      text += "{line}: Cart {freed.cart} was freed at {witnesses}.\n"
    }

    if scene.recovery is some(replay) {
      text += "{line}: The replacement {describe_replay(replay, fast)}"
    }

    for answer in scene.answers {
      text += "{line}: {answer.errand.words}: {describe_outcome(answer.outcome)}\n"
      if answer.outcome is :acknowledged(update, :fast) { fast.add(update) }
    }

    if scene.waiting is some(errand) { text += "{line}: {errand.words}: waits\n" }
  }

  text
}

// Lists every cart that was updated.
pub fn final_carts(cluster: Cluster) -> Text {
  ledger = cluster.primary.ledger
  var text = "Final carts\n"
  for cart in Set.of(ledger.log.map(update => update.cart)).keys().sorted() {
    text += "  cart {cart}: {ledger.snapshot(cart).contents}\n"
  }

  text
}

fn heading(rush: Rush) -> Text {
  settings = rush.settings
  counts = [
    settings.shoppers.with_noun("shopper", "shoppers"),
    settings.carts.with_noun("cart", "carts"),
    settings.witnesses.with_noun("witness", "witnesses"),
    settings.backups.with_noun("backup", "backups"),
  ].join(", ")
  "A rush of {rush.simulation.now().ms()} ms with {counts} (seed {settings.seed})\n"
}

table label(route: Route) -> Str {
  :fast     => "Fast updates"
  :conflict => "Slow, after a conflict"
  :fallback => "Slow, after a missing answer"
}

fn request_table(rush: Rush) -> Text {
  var text = row("", ["count", "median", "slowest"])
  for route in Route.all { text += latency_row(rush, label(route), route) }
  text + latency_row(rush, "Reads", none)
}

fn latency_row(rush: Rush, title: Str, route: Route?) -> Text {
  var seconds = List<F64>()
  for timing in rush.timings {
    if timing.route == route { seconds.push(timing.latency.float_seconds()) }
  }

  some([median, slowest]) =
    sorted.quantiles(seconds, [0.5, 1.0]) else return row(title, ["0", "-", "-"])

  row(title, ["{seconds.size}", in_ms(median), in_ms(slowest)])
}

fn row(title: Str, cells: [Text]) -> Text {
  title.pad_end(28) + cells.map(cell => " {cell.pad_start(9)}").join("") + "\n"
}

fn in_ms(seconds: F64) -> Text { "{(seconds * 1000.0).to_fixed(1)} ms" }

fn crash_list(rush: Rush) -> Text {
  var fast = Set<Update>()
  for event in rush.events {
    if event is :ended(:acknowledged(update, :fast)) { fast.add(update) }
  }

  rush.crashes.map(crash => describe_crash(crash, fast)).join("\n")
}

fn describe_crash(crash: Crash, fast: Set<Update>) -> Text {
  var text = "The primary crashed at {crash.at.ms()} ms, and its replacement "
  recovery = crash.recovery else return text + "crashed while recovering.\n"
  text + "was serving by {recovery.at.ms()} ms.\nIt {describe_replay(recovery.replay, fast)}"
}

fn describe_replay(replay: Replay, fast: Set<Update>) -> Text {
  held = replay.held_count.with_noun("update", "updates")
  carts = replay.restored.size.with_noun("cart", "carts")
  text = "froze witness {replay.witness}, found {held} there, and recovered {carts}.\n"
  text + cart_lines(replay.restored, fast).join("")
}

fn cart_lines(restored: [Restored], fast: Set<Update>) -> List<Text> {
  // Each recovered cart has its line, and there are no others.
  claim result.size == restored.size
  claim every each in restored { result.has(cart_line(each, fast)) }

  restored.sorted_by(each => each.update.cart).map(each => cart_line(each, fast))
}

fn cart_line(restored: Restored, fast: Set<Update>) -> Text {
  update = restored.update
  remark = if fast.has(update) { ", acknowledged early" } else { "" }
  "  cart {update.cart} ({describe_change(update.change)}{remark}): {restored.contents}\n"
}

fn describe_change(change: Change) -> Text {
  match change {
    :add(item, count) => "add {item.name} x{count}"
    :remove(item) => "remove {item.name}"
    :clear => "clear"
  }
}

fn describe_outcome(outcome: Outcome) -> Text {
  match outcome {
    :acknowledged(_, :fast) => "fast"
    :acknowledged(_, :conflict) => "slow, after a conflict"
    :acknowledged(_, :fallback) => "slow, after a missing answer"
    :seen(_, snapshot) => "{snapshot.contents}"
  }
}

fn outage_list(rush: Rush) -> Text {
  var text = ""
  for outage in rush.outages {
    text += "{node_name(outage.node)} was down from {outage.from.ms()} to {outage.until.ms()} ms.\n"
  }

  text
}

fn node_name(node: Node) -> Text {
  match node {
    :primary => "The primary"
    :witness(index) => "Witness {index}"
    :backup(index) => "Backup {index}"
    :shopper(index) => "Shopper {index}"
  }
}
