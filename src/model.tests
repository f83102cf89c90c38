// What a script's story should be, worked out slowly, without the nodes or their messages.
// A request is known by its line number, and its cart holds only sleds.
import ./messages { Node }

pub type Deed = add | clear | look

pub type Step =
  | ask(shopper: Size, cart: Size, deed: Deed)
  | set_down(node: Node, is_down: Bool)
  | set_cut(shopper: Size, server: Node, is_cut: Bool)
  | crash
  | free(cart: Size)

pub fn Step.words(self) -> Text {
  match self {
    :ask(shopper, cart, :add) => "S{shopper} add {cart} sled 1"
    :ask(shopper, cart, :clear) => "S{shopper} clear {cart}"
    :ask(shopper, cart, :look) => "S{shopper} read {cart}"
    :set_down(node, is_down) => "{if is_down { "down" } else { "up" }} {name_of(node)}"
    :set_cut(shopper, server, is_cut) =>
      "{if is_cut { "cut" } else { "join" }} S{shopper} {name_of(server)}"
    :crash => "crash"
    :free(cart) => "free {cart}"
  }
}

fn name_of(node: Node) -> Text {
  match node {
    :witness(index) => "witness {index}"
    :backup(index) => "backup {index}"
    else => "primary"
  }
}

data Asked {
  shopper: Size,
  cart: Size,
  deed: Deed,
  accepted_by: Set<(Node, Int)> = Set(),  // With the number of crashes that each knew of.
  has_conflicted: Bool = false,
  answer: Text? = none,
}

data Parking { crashes: Int = 0, held: List<Int> = [] }
data PutOff { version: Int, line: Int, shown: Text }
type Need = log | witness | nothing

type Model {
  witnesses: List<Parking>,
  backups: List<List<Int>>,
  copied: List<Int>,
  requests: Map<Int, Asked> = Map(),
  down: Set<Node> = Set(),
  cuts: Set<(Size, Node)> = Set(),
  crashes: Int = 0,
  need: Need = :nothing,
  log: List<Int> = [],
  put_off: List<PutOff> = [],
  ended: List<Int> = [],  // In the current line.
  story: Text = "",
}

pub fn story(steps: [Step], witness_count: Size, backup_count: Size) -> Text {
  var model = Model {
    witnesses: List.filled(witness_count, Parking {}),
    backups: List.filled(backup_count, []),
    copied: List.filled(backup_count, 0),
  }

  for index, step in steps {
    line = index + 1
    model.apply(line, step)
    model.play_out("{line}")
    if model.requests.get(line) is some(asked) and asked.answer is none {
      model.story += "{line}: {step.words()}: waits\n"
    }
  }

  model.down.clear()
  model.cuts.clear()
  model.play_out("end")
  model.story
}

fn Model.apply(edit self, line: Int, step: Step) {
  match step {
    :ask(shopper, cart, deed) => @requests[line] = Asked { shopper, cart, deed }
    :set_down(node, true) => @down.add(node)
    :set_down(node, false) => @down.swap_remove(node)
    :set_cut(shopper, server, true) => @cuts.add((shopper, server))
    :set_cut(shopper, server, false) => @cuts.swap_remove((shopper, server))
    :crash => {
      @crashes += 1
      @need = :log
      @copied.fill(0)
      @put_off.clear()
    }
    :free(cart) => {
      dropped = @free(cart)
      @story += "{line}: Cart {cart} was freed at {dropped.with_noun("witness", "witnesses")}.\n"
    }
  }
}

fn Model.free(edit self, cart: Size) -> Int {
  var dropped = 0
  for index in 0..@witnesses.size {
    if @down.has(:witness(index)) { continue }
    for line in @witnesses[index].held.filter(each => @requests[each].cart == cart) {
      if @requests[line].answer is not none and @backups.any(log => not log.has(line)) { continue }
      @witnesses[index].held.retain(each => each != line)
      @requests[line].accepted_by.retain(each => each.0 != :witness(index))
      dropped += 1
    }
  }

  dropped
}

fn Model.play_out(edit self, label: Str) {
  @ended.clear()
  @recover(label)
  @back_up()
  loop {
    before = @ended.size
    for line in @requests.keys() {
      shopper = @requests[line].shopper
      open = @requests.filter((_, asked) => asked.shopper == shopper and asked.answer is none)
      if open.keys().min() == line {
        @send(line)
        @back_up()
      }
    }

    if @ended.size == before { break }
  }

  for line in @ended.sorted() {
    asked = @requests[line]
    words = Step.ask(asked.shopper, asked.cart, asked.deed).words()
    @story += "{label}: {words}: {asked.answer else panic("it has ended")}\n"
  }
}

fn Model.recover(edit self, label: Str) {
  for index, backup in @backups {
    if @need is :log and not @down.has(:backup(index)) {
      @log = backup
      @need = :witness
    }
  }

  for turn in 0..@witnesses.size {
    index = (@crashes + turn) % @witnesses.size
    if @need is not :witness or @down.has(:witness(index)) { continue }
    @need = :nothing
    held = @witnesses[index].held
    recovered = held.filter(line => not @log.has(line))
    @log += recovered
    @story += "{label}: The replacement froze witness {index}, "
      + "found {held.size.with_noun("update", "updates")} there, "
      + "and recovered {recovered.size.with_noun("cart", "carts")}.\n"
    for asked in recovered.map(line => @requests[line]).sorted_by(each => each.cart) {
      change = if asked.deed is :add { "add sled x1" } else { "clear" }
      mark = if asked.answer == "fast" { ", acknowledged early" } else { "" }
      @story += "  cart {asked.cart} ({change}{mark}): {@contents(asked.cart)}\n"
    }
  }
}

fn Model.back_up(edit self) {
  if @need is not :nothing { return }
  for index in 0..@backups.size {
    // A primary whose log is empty has nothing to copy, so a backup keeps what it had.
    if @down.has(:backup(index)) or @log.is_empty() { continue }
    @backups[index] = @log
    @copied[index] = @log.size
  }

  safe = @backed_up()
  due = @put_off.filter(each => each.version <= safe)
  for reply in due { @hear_final(reply) }

  // A read whose answer was lost across a cut starts afresh, so its later sendings don't count.
  @put_off.retain(each => due.all(reply => reply.line != each.line))
  for index in 0..@witnesses.size {
    if @down.has(:witness(index)) { continue }
    held = @witnesses[index].held.filter(line => not @log[..safe].has(line))
    @witnesses[index] = Parking { crashes: @crashes, held }
  }
}

fn Model.send(edit self, line: Int) {
  asked = @requests[line]
  for index in 0..@witnesses.size {
    if @down.has(:witness(index)) or @cuts.has((asked.shopper, :witness(index))) { continue }
    if asked.deed is :look { continue }
    if @witnesses[index].held.any(other => other != line and @requests[other].cart == asked.cart) {
      @requests[line].has_conflicted = true
    } else {
      @witnesses[index].held.push_unique(line)
      @hear_accepted(line, :witness(index), @witnesses[index].crashes)
    }
  }

  if @need is not :nothing or @cuts.has((asked.shopper, :primary)) { return }
  if asked.deed is not :look { @log.push_unique(line) }
  earlier = @log[..(@log.find(line) else @log.size)]
  base = (earlier.find_last_where(other => @requests[other].cart == asked.cart) else -1) + 1
  version = if asked.deed is :look { base } else { earlier.size + 1 }
  @put_off.push(PutOff { version, line, shown: @contents(asked.cart) })
  if base > @backed_up() {
    @requests[line].has_conflicted = true
  } else if version > @backed_up() {
    @hear_accepted(line, :primary, @crashes)
  }
}

fn Model.hear_accepted(edit self, line: Int, server: Node, crashes: Int) {
  @requests[line].accepted_by.add((server, crashes))
  if @requests[line].accepted_by.count(each => each.1 == crashes) == @witnesses.size + 1 {
    @end(line, "fast")
  }
}

fn Model.hear_final(edit self, reply: PutOff) {
  asked = @requests[reply.line]
  if @cuts.has((asked.shopper, :primary)) { return }
  cause = if asked.has_conflicted { "a conflict" } else { "a missing answer" }
  @end(reply.line, if asked.deed is :look { reply.shown } else { "slow, after {cause}" })
}

fn Model.end(edit self, line: Int, answer: Str) {
  if @requests[line].answer is not none { return }
  @requests[line].answer = answer
  @ended.push(line)
}

fn Model.backed_up(self) -> Int { @copied.min() else panic("there's always a backup") }

fn Model.contents(self, cart: Size) -> Text {
  var sleds = 0
  for asked in @log.map(line => @requests[line]).filter(each => each.cart == cart) {
    sleds = if asked.deed is :add { sleds + 1 } else { 0 }
  }

  if sleds == 0 { "empty" } else { "sled x{sleds}" }
}
