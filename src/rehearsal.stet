// Plays a script on a stage, and keeps the story of what each line led to.
import ./backlog { Answer, Backlog, answered, errands_of }
import ./cart { CartId }
import ./cluster { Cluster }
import ./messages { Epoch }
import ./primary { Replay }
import ./script { Errand, Line, LineNumber, Script }
import ./stage { Stage }

// `dropped_count` is how many witnesses dropped an update.
pub data Freed { cart: CartId, dropped_count: Size }

pub data Scene {
  line: LineNumber?,  // This is none for the end.
  freed: Freed? = none,
  recovery: Replay?,
  answers: List<Answer>,    // In line order.
  waiting: Errand? = none,  // The line's own request, if it's unanswered.
}

pub type Rehearsal {
  pub readonly stage: Stage,
  pub readonly backlog: Backlog,
  pub readonly story: List<Scene> = [],
  told_epoch: Epoch = 0,  // The latest primary whose recovery is in the story.
}
  claim is_in_step(@stage.cluster, @backlog)
  claim every method {
    @backlog.queues.size == old @backlog.queues.size
      and @stage.cluster.witnesses.size == old @stage.cluster.witnesses.size
      and @stage.cluster.backups.size == old @stage.cluster.backups.size
  }
  claim every method except [play] { @backlog.added == old @backlog.added }

// Whether what each shopper has open is its earliest unanswered request.
spec fn is_in_step(cluster: Cluster, backlog: Backlog) -> Bool {
  every index, shopper in cluster.shoppers {
    if shopper.open_request() is some(open) { backlog.is_next(index, open.wish) }
  }
}

spec fn errands_in(lines: [Line]) -> [Errand] { lines.filter_map(line => line.as_errand()) }

pub fn run(script: Script) -> Rehearsal {
  // A shopper's answers go to its requests one by one, in the order written.
  claim every shopper in 0..script.shoppers.size {
    errands_of(shopper, answered(result.backlog.answers))
      .is_prefix_of(errands_of(shopper, errands_in(script.lines)))
  }

  claim result.stage.cluster.witnesses.size == script.witness_count
  claim result.stage.cluster.backups.size == script.backup_count

  var rehearsal = Rehearsal(script)
  for at, line in script.lines {
    invariant rehearsal.backlog.added == errands_in(script.lines[..at])

    rehearsal.play(line)
  }

  rehearsal.play_end()
  rehearsal
}

fn Rehearsal.new(script: Script) -> Rehearsal {
  Rehearsal {
    stage: Stage(Cluster(script.witness_count, script.backup_count, script.shoppers.size)),
    backlog: Backlog(script.shoppers.size),
  }
}

fn Rehearsal.play(edit self, line: Line) {
  claim @backlog.added == old @backlog.added + errands_in([line])

  match line {
    :errand(errand) => {
      @backlog.add(errand)
      var scene = @play_out(errand.line)
      if @backlog.is_waiting(errand.shopper) { scene.waiting = errand }
      @story.push(scene)
    }
    :incident(number, incident) => {
      @stage.apply(incident)
      scene = @play_out(number)
      @story.push(scene)
    }
    :free(number, cart) => {
      freed = Freed { cart, dropped_count: @stage.free(cart) }
      scene = @play_out(number)
      @story.push(Scene { ..scene, freed })
    }
  }
}

fn Rehearsal.play_end(edit self) {
  @stage.heal()
  scene = @play_out(none)
  @story.push(scene)
}

// Does all that follows a line.
fn Rehearsal.play_out(edit self, line: LineNumber?) -> Scene {
  earlier = @backlog.answers.size
  @settle()
  while @play_round() {}

  answers = @backlog.answers[earlier..].sorted_by(answer => answer.errand.line)
  Scene { line, recovery: @new_recovery(), answers }
}

// Returns whether any request ended.
fn Rehearsal.play_round(edit self) -> Bool {
  earlier = @backlog.answers.size
  var line: LineNumber = 0
  while @backlog.next_after(line) is some(errand) {
    line = errand.line
    @stage.send(errand.shopper, errand.wish)
    @settle()
  }

  @backlog.answers.size > earlier
}

fn Rehearsal.settle(edit self) {
  while @stage.next_outcome() is some(outcome) {
    invariant is_in_step(@stage.cluster, @backlog)

    @backlog.answer(outcome)
  }
}

fn Rehearsal.new_recovery(edit self) -> Replay? {
  primary = @stage.cluster.primary
  :serving(replay) = primary.phase else return none
  if primary.epoch == @told_epoch { return none }
  @told_epoch = primary.epoch
  replay
}
