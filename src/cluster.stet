// All the nodes together. It hands each message to its node, and knows nothing about time or
// delivery.
import ./backup { Backup }
import ./messages { Message, Node }
import ./primary { NodeCount, Primary }
import ./shopper { Outcome, Shopper, Wish }
import ./witness { Witness }

pub type Cluster {
  pub readonly primary: Primary,
  pub readonly witnesses: List<Witness>,
  pub readonly backups: List<Backup>,
  pub readonly shoppers: List<Shopper>,
}

// A server reacts to a message with more messages, and a shopper perhaps with an outcome.
pub data Reaction { sent: List<Message> = [], outcome: Outcome? = none }

pub fn Cluster.new(
  witness_count: NodeCount,
  backup_count: NodeCount,
  shopper_count: Size,
) -> Cluster {
  Cluster {
    primary: Primary(witness_count, backup_count),
    witnesses: List.filled_by(witness_count, index => Witness(index)),
    backups: List.filled_by(backup_count, index => Backup(index)),
    shoppers: List.filled_by(shopper_count, index => Shopper(index, witness_count)),
  }
}

pub fn Cluster.begin(edit self, shopper: Size, wish: Wish) -> List<Message> {
  @shoppers[shopper].begin(wish)
}

pub fn Cluster.deliver(edit self, message: Message) -> Reaction {
  match message {
    :to_primary(body) => Reaction { sent: @primary.receive(body) }
    :to_witness(index, body) => Reaction { sent: @witnesses[index].receive(body) }
    :to_backup(index, body) => Reaction { sent: @backups[index].receive(body) }
    :to_shopper(body) => Reaction { outcome: @shoppers[body.request().shopper].receive(body) }
  }
}

pub fn Cluster.tick(edit self, node: Node) -> List<Message> {
  match node {
    :primary => @primary.tick()
    :witness(index) => @witnesses[index].tick()
    :backup(_) => []
    :shopper(index) => @shoppers[index].tick()
  }
}

pub fn Cluster.crash_primary(edit self) { @primary = @primary.replacement() }
