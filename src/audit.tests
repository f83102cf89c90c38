import ./cart { RequestId }
import ./messages { Read }
import ./network { Percent }
import ./rush { Settings }
import ./samples { cleared, scarf, sled }

fn sent(update: Update) -> Event {
  :began(update.id.shopper, :change(update.cart, update.change))
}

fn acknowledged(update: Update) -> Event { :ended(:acknowledged(update, :fast)) }
fn done(update: Update) -> List<Event> { [sent(update), acknowledged(update)] }

fn saw_scarves(count: u8, version: Version) -> List<Event> {
  var contents = Contents {}
  contents.apply(:add(:scarf, count))
  read = Read { id: RequestId { shopper: 9, number: 0 }, cart: scarf.cart }
  [:began(9, :look(scarf.cart)), :ended(:seen(read, Snapshot { contents, version }))]
}

test "it notices a lost, repeated or invented update" {
  check_events(done(scarf), [scarf])
  expect check_events(done(scarf), []) fails :lost
  expect check_events(done(scarf), [scarf, scarf]) fails :repeated
  expect check_events(done(scarf), [scarf, sled]) fails :unacknowledged
}

test "updates may swap only if they overlap in time or are independent" {
  check_events(
    [sent(scarf), sent(cleared), acknowledged(scarf), acknowledged(cleared)],
    [cleared, scarf],
  )
  check_events(done(scarf) + done(sled), [sled, scarf])
  expect check_events(done(scarf) + done(cleared), [cleared, scarf]) fails :reordered
}

test "it notices a stale read, and one that was taken back" {
  check_events(saw_scarves(0, 0) + done(scarf) + saw_scarves(1, 1), [scarf])
  expect check_events(done(scarf) + saw_scarves(0, 0), [scarf]) fails :reordered
  expect check_events(done(scarf) + saw_scarves(2, 1), [scarf]) fails :misread
  expect check_events(saw_scarves(1, each(0, 1)), []) fails :misread
}

test "it notices a read that goes back on an earlier one, or shows what nobody has sent yet" {
  went_back = [sent(scarf)] + saw_scarves(1, 1) + saw_scarves(0, 0) + [acknowledged(scarf)]
  expect check_events(went_back, [scarf]) fails :reordered
  expect check_events(saw_scarves(1, 1) + done(scarf), [scarf]) fails :reordered
}

test "it notices an update that isn't what the shopper asked for" {
  wish: Wish =
    each(:change(sled.cart, scarf.change), :change(scarf.cart, :add(:scarf, 2)), :look(scarf.cart))
  expect check_events([:began(0, wish), acknowledged(scarf)], [scarf]) fails :unasked
}

test "it notices a read of the wrong cart" {
  expect check_events([:began(9, :look(sled.cart)), saw_scarves(0, 0)[1]], []) fails :unasked
}

test "each request has to get exactly one answer" {
  expect check_events(done(scarf) + [acknowledged(scarf)], [scarf]) fails :unasked
  expect check_events([sent(scarf)], []) fails :unanswered
  expect check_events([sent(scarf)] + done(scarf), [scarf]) fails :unanswered
}

test "it notices any one backup whose log differs" {
  lagging = each(0..3)
  var unfinished = Rush(Settings { loss: 20 })
  while differing_backups(unfinished) != [lagging] { unfinished.step() }
  expect check(unfinished) fails :diverged
}

fn differing_backups(unfinished: Rush) -> List<Size> {
  cluster = unfinished.simulation.cluster
  cluster.backups.filter(each => each.log != cluster.primary.ledger.log).map(each => each.index)
}

test "where the logs agree, it goes on to the events" {
  var unfinished = Rush(Settings { updates: 0 })
  unfinished.step()
  expect check(unfinished) fails :unanswered
}

type UpToFive = Int where 1 <= it <= 5
type UpToSixty = Int where 0 <= it <= 60

test "every rush ends, and passes the audit" (
  seed: Int,
  updates: UpToSixty,
  reads: UpToSixty,
  shoppers: UpToFive,
  carts: UpToFive,
  witnesses: UpToFive,
  backups: UpToFive,
  crashes: UpToSixty,
  outages: UpToSixty,
  loss: UpToSixty,
  repeats: Percent,
  delays: Percent,
) {
  check(rush.run(Settings {
    seed,
    updates,
    reads,
    shoppers,
    carts,
    witnesses,
    backups,
    crashes,
    outages,
    loss,
    repeats,
    delays,
  }))
}

test "a busy rush passes the audit" (seed: Int) {
  check(rush.run(Settings { seed, updates: 400, reads: 100, carts: 30, crashes: 6, outages: 6 }))
}

fn parsed(source: Str) -> Script { script.parse(source, 1, 1) }

test "it notices a story that drops, repeats or swaps a shopper's answers" {
  written = parsed("Ann read 1\nAnn read 1\nBob read 1")
  [first, second, other] = rehearsal.run(written).story[..3] else panic("each line has a scene")
  check_story(written.lines, [first, other, second])
  expect check_story(written.lines, [first, other]) fails :mistold
  expect check_story(written.lines, [first, second, other, other]) fails :mistold
  expect check_story(written.lines, [second, first, other]) fails :mistold
}

test "it notices a story that gives a request another's answer" {
  written = parsed("Ann read 1\nAnn read 2\nBob read 1")
  var story = rehearsal.run(written).story
  story[0].answers[0].outcome = story[each(1, 2)].answers[0].outcome
  expect check_story(written.lines, story) fails :unasked
}

test "a rehearsal passes only against its own script" {
  written = parsed("Ann clear 1")
  finished = rehearsal.run(written)
  check_rehearsal(written, finished)
  expect check_rehearsal(parsed("Ann clear 1\nAnn read 1"), finished) fails :mistold
}
