// Checks what shoppers were told against the final log. It uses none of the nodes' rules.
import ./cart { CartId, Contents, Update }
import ./cluster { Cluster }
import ./ledger { Snapshot, Version }
import ./rehearsal { Rehearsal, Scene }
import ./rush { Rush }
import ./script { Errand, Line, Script }
import ./shopper { Event, Wish }

pub table Violation | message: LogLine {
  diverged          | "a backup's log differs from the primary's"
  repeated          | "an update was applied twice"
  lost              | "an acknowledged update was lost"
  unacknowledged    | "an update was applied, and never acknowledged"
  reordered         | "a request missed an update that was acknowledged or seen before it began"
  misread           | "a read showed a cart that didn't survive"
  unasked           | "a shopper got an answer to something that it hadn't asked for"
  unanswered        | "a request was never answered"
  mistold           | "the story doesn't answer each request once, in the order written"
}

// `floor` is the oldest version of the cart that the request may end with.
data OpenRequest { wish: Wish, floor: Version }

pub fn check(rush: Rush) { check_run(rush.simulation.cluster, rush.events) }

pub fn check_rehearsal(script: Script, rehearsal: Rehearsal) {
  // A script has to pass all that a rush does.
  claim if succeeds { check_run returned _ }

  check_run(rehearsal.stage.cluster, rehearsal.stage.events)
  check_story(script.lines, rehearsal.story)
}

fn check_run(cluster: Cluster, events: [Event]) {
  log = cluster.primary.ledger.log
  if cluster.backups.any(backup => backup.log != log) { fail Violation.diverged }
  check_events(events, log)
}

fn check_story(lines: [Line], story: [Scene]) {
  var answered = List<Errand>()
  for answer in story.flat_map(scene => scene.answers) {
    errand = answer.errand
    if answer.outcome.request_id().shopper != errand.shopper
        or answer.outcome.wish() != errand.wish {
      fail Violation.unasked
    }

    answered.push(errand)
  }

  written = lines.filter_map(line => line.as_errand())
  if by_shopper(answered) != by_shopper(written) { fail Violation.mistold }
}

fn by_shopper(errands: [Errand]) -> Map<Size, List<Errand>> {
  errands.group_by(errand => errand.shopper)
}

fn check_events(events: [Event], log: [Update]) {
  var unclaimed = versions_of(log)
  contents = contents_after_each(log)

  // The newest version of each cart that anyone has been told of, and each shopper's request.
  var told = Map<CartId, Version>(), open = Map<Size, OpenRequest>()
  for event in events {
    match event {
      :began(shopper, wish) => {
        if open.has(shopper) { fail Violation.unanswered }
        newest = told.get_or_insert(wish.cart(), 0)
        floor = if wish is :look(_) { newest } else { newest + 1 }
        open[shopper] = OpenRequest { wish, floor }
      }
      :ended(outcome) => {
        asked = open.swap_remove(outcome.request_id().shopper) else fail Violation.unasked
        if outcome.wish() != asked.wish { fail Violation.unasked }

        (cart, version) = match outcome {
          :acknowledged(update, _) =>
            (update.cart, unclaimed.swap_remove(update) else fail Violation.lost)
          :seen(read, snapshot) => {
            if not has_survived(snapshot, read.cart, log, contents) { fail Violation.misread }
            (read.cart, snapshot.version)
          }
        }

        if version < asked.floor { fail Violation.reordered }
        told[cart] = max(told[cart], version)
      }
    }
  }

  if not unclaimed.is_empty() { fail Violation.unacknowledged }
  if not open.is_empty() { fail Violation.unanswered }
}

fn versions_of(log: [Update]) -> Map<Update, Version> {
  var versions = Map<Update, Version>()
  for at, update in log {
    if versions.has(update) { fail Violation.repeated }
    versions[update] = at + 1
  }

  versions
}

// For each update in the log, what its cart held just after it.
fn contents_after_each(log: [Update]) -> List<Contents> {
  var carts = Map<CartId, Contents>(), after = List<Contents>()
  for update in log {
    edit contents = carts.get_or_insert(update.cart, Contents {})
    contents.apply(update.change)
    after.push(contents)
  }

  after
}

fn has_survived(snapshot: Snapshot, cart: CartId, log: [Update], contents: [Contents]) -> Bool {
  if snapshot.version == 0 { return snapshot.contents == Contents {} }
  at = snapshot.version - 1
  at < log.size and log[at].cart == cart and contents[at] == snapshot.contents
}
