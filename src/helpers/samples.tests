// Values that several modules' tests use.
import ../epochs { Epoch, ReplicaId }
import ../history { ClientId, Entry, History, Operation, Request, RequestId }
import ../modes { Modes }
import ../receipts { Receipt }

pub const no_chain = Modes { direct: true, chain: false }
pub const no_direct = Modes { direct: false, chain: true }

pub const first_epoch = Epoch { number: 0, mode: :direct, leader: 0 }
pub const chain_epoch = Epoch { number: 1, mode: :chain, leader: 0 }
pub const majority_epoch = Epoch { number: 2, mode: :majority, leader: 0 }

pub fn add_one() -> Operation { Operation { key: "stock", action: :add(1) } }

pub fn request_from(client: ClientId) -> Request {
  Request { id: RequestId { client, sequence: 1 }, operation: add_one() }
}

pub fn history_of(clients: [ClientId]) -> Frozen<History> {
  var history = History()
  for client in clients { _ = history.execute(request_from(client)) }
  Frozen.of(history)
}

// The receipt for `request_from(client)`, in a history that has only such requests.
pub fn receipt_for(
  client: ClientId,
  epoch: Epoch,
  position: Size,
  signers: [ReplicaId],
) -> Receipt {
  entry = Entry { request: request_from(client), outcome: :value(position + 1) }
  var receipt = Receipt(epoch, position, entry, signers[0])
  for signer in signers { receipt.sign(signer) }
  receipt
}
