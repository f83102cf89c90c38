import ./cart { RequestId }
import ./messages { Read }
import ./network { Percent }
import ./rush { Settings }
import ./samples { cleared, scarf, sled }

fn sent(update: Update) -> Event { :began(update.id.shopper, update.cart) }
fn acknowledged(update: Update) -> Event { :ended(:acknowledged(update, :fast), 1ms) }
fn done(update: Update) -> List<Event> { [sent(update), acknowledged(update)] }

fn saw_scarves(count: u8, version: Version) -> List<Event> {
  var contents = Contents {}
  contents.apply(:add(:scarf, count))
  request = Read { id: RequestId { shopper: 9, number: 0 }, cart: scarf.cart }
  [:began(9, scarf.cart), :ended(:seen(request, Snapshot { contents, version }), 1ms)]
}

test "it notices a lost, repeated or invented update" {
  check_history(done(scarf), [scarf])
  expect check_history(done(scarf), []) fails :lost
  expect check_history(done(scarf), [scarf, scarf]) fails :repeated
  expect check_history(done(scarf), [scarf, sled]) fails :unacknowledged
}

test "updates may swap only if they overlap in time or are independent" {
  check_history(
    [sent(scarf), sent(cleared), acknowledged(scarf), acknowledged(cleared)],
    [cleared, scarf],
  )
  check_history(done(scarf) + done(sled), [sled, scarf])
  expect check_history(done(scarf) + done(cleared), [cleared, scarf]) fails :reordered
}

test "it notices a stale read, and one that was taken back" {
  check_history(saw_scarves(0, 0) + done(scarf) + saw_scarves(1, 1), [scarf])
  expect check_history(done(scarf) + saw_scarves(0, 0), [scarf]) fails :reordered
  expect check_history(done(scarf) + saw_scarves(2, 1), [scarf]) fails :misread
  expect check_history(saw_scarves(1, each(0, 1)), []) fails :misread
}

type Few = Int where 1 <= it <= 5
type Some = Int where 0 <= it <= 60

test "every rush ends, and passes the audit" (
  seed: Int,
  updates: Some,
  reads: Some,
  shoppers: Few,
  carts: Few,
  witnesses: Few,
  backups: Few,
  crashes: Some,
  outages: Some,
  loss: Some,
  repeats: Percent,
  delays: Percent,
) {
  check(rush.run(Settings {
    seed,
    updates,
    reads,
    shoppers,
    carts,
    witnesses,
    backups,
    crashes,
    outages,
    loss,
    repeats,
    delays,
  }))
}

test "a busy rush passes the audit" (seed: Int) {
  check(rush.run(Settings { seed, updates: 400, reads: 100, carts: 30, crashes: 6, outages: 6 }))
}
