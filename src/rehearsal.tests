import random
import ./audit
import ./messages { Node }
import ./model { Deed, Step }
import ./report
import ./samples { FewServers }

fn story_of(lines: [Str]) -> List<Text> {
  rehearsed = run(script.parse(lines.join("\n"), 3, 2))
  report.story(rehearsed.story).lines().map(line => "{line}")
}

test "answers are told in line order, though a later one came first" {
  // The backup's return answers Bob, and only then does a round send Ann's second read.
  story = story_of([
    "down backup 0", "Cy clear 1", "Ann read 1", "Ann read 2", "Bob read 1", "up backup 0",
  ])
  expect story[4..] == ["6: Ann read 1: empty", "6: Ann read 2: empty", "6: Bob read 1: empty"]
}

test "a request whose turn comes in a round is sent in that round, ahead of later lines" {
  story = story_of([
    "cut Ann primary",
    "cut Bob primary",
    "Ann read 1",
    "Ann add 1 sled 1",
    "Bob read 1",
  ])
  expect story[3..]
    == ["end: Ann read 1: empty", "end: Ann add 1 sled 1: fast", "end: Bob read 1: sled x1"]
}

test "a read whose answer was cut off shows the cart as it stands when it's resent" {
  story = story_of([
    "down backup 0",
    "Ann add 1 sled 1",
    "Bob read 1",
    "cut Bob primary",
    "up backup 0",
    "Ann add 1 sled 1",
  ])
  expect story.last() == "end: Bob read 1: sled x2"
}

test "a read whose answer was cut off starts afresh, though it was also sent before the cut" {
  // Bob last reaches the primary when it has two sleds. Line 8 backs up one, and he misses that.
  story = story_of([
    "down backup 0",
    "Ann add 1 sled 1",
    "Bob read 1",
    "down backup 1",
    "Cy add 1 sled 1",
    "Di add 1 sled 1",
    "cut Bob primary",
    "up backup 0",
    "join Bob primary",
  ])
  expect story.has("end: Bob read 1: sled x3")
}

test "an update may be acknowledged early while there's no primary, and is recovered" {
  story = story_of([
    "down backup 0",
    "down backup 1",
    "down witness 1",
    "Ann add 1 sled 1",
    "crash",
    "up witness 1",
  ])
  expect story == [
    "4: Ann add 1 sled 1: waits",
    "6: Ann add 1 sled 1: fast",
    "end: The replacement froze witness 1, found 1 update there, and recovered 1 cart.",
    "  cart 1 (add sled x1, acknowledged early): sled x1",
  ]
}

test "an acknowledged update that a backup lacks isn't freed, and survives a crash" {
  story = story_of([
    "down backup 0",
    "Ann add 1 sled 1",
    "free 1",
    "down backup 1",
    "crash",
    "free 1",
    "up backup 0",
  ])
  expect story == [
    "2: Ann add 1 sled 1: fast",
    "3: Cart 1 was freed at 0 witnesses.",
    "6: Cart 1 was freed at 0 witnesses.",
    "7: The replacement froze witness 1, found 1 update there, and recovered 1 cart.",
    "  cart 1 (add sled x1, acknowledged early): sled x1",
  ]
}

test "an acknowledged update that every backup has is freed, though no primary knows that" {
  story = story_of([
    "down backup 0",
    "Ann add 1 sled 1",
    "down backup 1",
    "crash",
    "up backup 0",
    "free 1",
    "crash",
    "Bob read 1",
  ])
  expect story[3..] == [
    "6: Cart 1 was freed at 3 witnesses.",
    "7: The replacement froze witness 2, found 0 updates there, and recovered 0 carts.",
    "8: Bob read 1: waits",
    "end: Bob read 1: sled x1",
  ]
}

test "an update that the primary has is freed if it's still unacknowledged" {
  story = story_of(["down backup 0", "cut Ann witness 2", "Ann add 1 sled 1", "free 1"])
  expect story[1] == "4: Cart 1 was freed at 2 witnesses."
}

test "answers from before a cart was freed don't make its update fast" {
  story = story_of([
    "cut Ann primary",
    "Ann add 1 sled 1",
    "cut Ann witness {each(0..3)}",
    "free 1",
    "join Ann primary",
  ])
  expect story.last() == "5: Ann add 1 sled 1: slow, after a missing answer"
}

test "the answer of a witness that was down when a cart was freed still counts" {
  story = story_of([
    "cut Ann primary",
    "Ann add 1 sled 1",
    "down witness 0",
    "free 1",
    "join Ann primary",
  ])
  expect story[1..] == ["4: Cart 1 was freed at 2 witnesses.", "5: Ann add 1 sled 1: fast"]
}

fn random_step(
  edit rng: random.Rng,
  witnesses: FewServers,
  backups: FewServers,
  shoppers: Size = 4,
) -> Step {
  (shopper, is_fault) = (rng.below(shoppers), rng.chance(0.4))
  witness = Node.witness(rng.below(witnesses))
  match rng.below(16) {
    0 => :crash
    1..=3 => :set_down(:backup(rng.below(backups)), is_fault)
    4..=5 => :set_down(witness, is_fault)
    6..=7 => :set_cut(shopper, :primary, is_fault)
    8 => :set_cut(shopper, witness, is_fault)
    else => :ask(shopper, rng.below(3), [Deed.add, :add, :clear, :look][rng.below(4)])
  }
}

fn script_of(steps: [Step], witnesses: FewServers, backups: FewServers) -> Script {
  script.parse(steps.map(step => step.words()).join("\n"), witnesses, backups)
}

fn check_random_scripts(
  seed: Int,
  witnesses: FewServers,
  backups: FewServers,
  frees_carts: Bool = false,
) {
  var rng = random.new(seed)
  for _ in 0..10 {
    var steps = List<Step>()
    for _ in 0..rng.below(80) {
      steps.push(random_step(edit rng, witnesses, backups))
      if frees_carts and rng.chance(0.3) { steps.push(:free(rng.below(3))) }
    }

    written = script_of(steps, witnesses, backups)
    finished = run(written)
    audit.check_rehearsal(written, finished)
    expect report.story(finished.story) == model.story(steps, witnesses, backups)
  }
}

test "every script without `free` ends, passes the audit and tells the model's story" (
  seed: Int,
  witnesses: FewServers,
  backups: FewServers,
) {
  check_random_scripts(seed, witnesses, backups)
}

test "every script with `free` ends, passes the audit and tells the model's story" (
  seed: Int,
  witnesses: FewServers,
  backups: FewServers,
) {
  check_random_scripts(seed, witnesses, backups, frees_carts: true)
}

// Backup 0 stays down, while any other fault may come and go.
fn random_outage(edit rng: random.Rng, witnesses: FewServers, backups: FewServers) -> List<Step> {
  steps = List.filled_by(150, _ => random_step(edit rng, witnesses, backups, shoppers: 100))
  [Step.set_down(:backup(0), true)] + steps.filter(step => step is not :set_down(:backup(0), _))
}

test "what the primary puts off grows no faster than the script's requests" (
  seed: Int,
  witnesses: FewServers,
  backups: FewServers,
) {
  var rng = random.new(seed)
  written = script_of(random_outage(edit rng, witnesses, backups), witnesses, backups)
  var rehearsal = Rehearsal(written), requests = 0
  for line in written.lines {
    rehearsal.play(line)
    if line is :errand(_) { requests += 1 }
    expect rehearsal.stage.cluster.primary.waiting.size <= 2 * requests + 1
  }
}
