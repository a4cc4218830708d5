// All three modes acknowledge a request in the same way: by a receipt that a quorum has signed.
import ./epochs { Epoch, ReplicaCount, ReplicaId }
import ./history { Entry }

// Each signer held this entry, at this position, while it served this epoch.
pub type Receipt {
  pub readonly epoch: Epoch,
  pub readonly position: Size,
  pub readonly entry: Entry,
  pub readonly signers: List<ReplicaId>,
}
  // No replica is counted twice.
  claim @signers.all_distinct(signer => signer)

pub fn Receipt.new(epoch: Epoch, position: Size, take entry: Entry, signer: ReplicaId) -> Receipt {
  Receipt { epoch, position, entry, signers: [signer] }
}

pub fn Receipt.client(self) -> Size { @entry.request.id.client }

pub fn Receipt.has_quorum(self, replicas: ReplicaCount) -> Bool {
  @signers.size >= @epoch.mode.quorum(replicas)
}

pub fn Receipt.agrees_with(self, other: Receipt) -> Bool {
  @epoch == other.epoch and @position == other.position and @entry == other.entry
}

pub fn Receipt.sign(edit self, signer: ReplicaId) { @signers.push_unique(signer) }

pub fn Receipt.add_signers(edit self, other: Receipt) {
  require @agrees_with(other)
  claim @agrees_with(other)
  claim every signer in @signers { (old @signers).has(signer) or other.signers.has(signer) }

  for signer in other.signers { @sign(signer) }
}
