import ./cart { Update }
import ./samples { cleared, scarf, sled }

fn calm() -> Stage { Stage(Cluster(3, 2, 3)) }

fn Stage.outcomes(edit self) -> List<Outcome> {
  var outcomes = List<Outcome>()
  while @next_outcome() is some(outcome) { outcomes.push(outcome) }
  outcomes
}

fn Stage.submit(edit self, update: Update) -> List<Outcome> {
  @send(update.id.shopper, :change(update.cart, update.change))
  @outcomes()
}

// Applies incidents that end no request.
fn Stage.endure(edit self, incidents: [Incident]) {
  for incident in incidents {
    @apply(incident)
    expect @outcomes() == []
  }
}

test "an update is fast, and is backed up and released before the next" {
  var stage = calm()
  expect stage.submit(scarf) == [:acknowledged(scarf, :fast)]
  expect stage.cluster.backups.all(backup => backup.log == [scarf])
  expect stage.submit(cleared) == [:acknowledged(cleared, :fast)]
}

test "a cut slows only its own shopper, and outlasts a crash" {
  var stage = calm()
  stage.endure([:cut(Link { shopper: 0, server: :witness(each(0..3)) }), :crash])
  expect stage.submit(scarf) == [:acknowledged(scarf, :fallback)]
  expect stage.submit(sled) == [:acknowledged(sled, :fast)]
}

test "a cut loses an answer that was put off, and the resend leaves nothing at the witnesses" {
  link = Link { shopper: 0, server: :primary }
  var stage = calm()
  stage.endure([:down(:backup(1)), :down(:witness(0))])
  expect stage.submit(scarf) == []

  stage.endure([:cut(link), :up(:backup(1)), :join(link)])
  expect stage.submit(scarf) == [:acknowledged(scarf, :fallback)]
  expect stage.cluster.witnesses.all(witness => witness.held.is_empty())
}

test "a witness that missed a release gets it when it comes up" {
  var stage = calm()
  stage.endure([:down(:backup(0))])
  _ = stage.submit(scarf)
  stage.endure([:down(:witness(1)), :up(:backup(0))])
  expect stage.cluster.witnesses[1].holds(scarf)

  stage.endure([:up(:witness(1))])
  expect stage.submit(cleared) == [:acknowledged(cleared, :fast)]
}

test "a replacement takes the log of the lowest backup that's up" {
  lagging = each(0, 1)
  var stage = calm()
  stage.endure([:down(:backup(lagging))])
  _ = stage.submit(scarf)
  stage.endure([:down(:backup(1 - lagging)), :crash])
  expect stage.cluster.primary.phase is :fetching_log

  stage.heal()
  expect stage.outcomes() == []
  expect stage.cluster.primary.phase is :serving(some(replay))
    and replay.restored.size == 1 - lagging
}

test "however long a replacement waits for a witness, it starts from the same one" {
  var stage = calm()
  stage.endure([:down(:witness(0)), :down(:witness(1)), :down(:witness(2)), :crash, :crash])
  stage.endure(List.filled(each(0..15), Incident.up(:backup(0))))
  stage.heal()
  expect stage.outcomes() == []
  expect stage.cluster.primary.phase is :serving(some(replay)) and replay.witness == 2
}

test "resends don't pile up at the primary, and its reply still comes" {
  var stage = calm()
  stage.endure([:down(:backup(0))])
  _ = stage.submit(scarf)
  for _ in 0..100 { expect stage.submit(cleared) == [] }
  expect stage.cluster.primary.waiting.size <= 5

  stage.heal()
  expect stage.outcomes() == [:acknowledged(cleared, :conflict)]
}

test "a waiting read is put off once, however often its cart changes" {
  var stage = Stage(Cluster(3, 2, 50))
  stage.endure([:down(:backup(0))])
  for shopper in 1..50 {
    stage.send(shopper, :change(7, :add(:sled, 1)))
    _ = stage.outcomes()
    stage.send(0, :look(7))
    expect stage.outcomes() == []
  }

  expect stage.cluster.primary.waiting.count(each => each.reply is :shown(_, _)) == 1

  stage.heal()
  expect stage.outcomes()[0] is :seen(_, snapshot) and "{snapshot.contents}" == "sled x1"
}
