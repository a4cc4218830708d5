// Values that several modules' tests use.
import random
import ../epochs { Epoch, ReplicaCount, ReplicaId }
import ../history { ClientId, Entry, History, Operation, Request, RequestId }
import ../modes { Modes }
import ../receipts { Receipt }

pub const no_chain = Modes { direct: true, chain: false }
pub const no_direct = Modes { direct: false, chain: true }

pub const first_epoch = Epoch { number: 0, mode: :direct, leader: 0 }
pub const chain_epoch = Epoch { number: 1, mode: :chain, leader: 0 }
pub const majority_epoch = Epoch { number: 2, mode: :majority, leader: 0 }

pub fn add_one() -> Operation { Operation { key: "stock", action: :add(1) } }

pub fn request_from(client: ClientId) -> Request {
  Request { id: RequestId { client, sequence: 1 }, operation: add_one() }
}

pub fn history_of(clients: [ClientId]) -> Frozen<History> {
  var history = History()
  for client in clients { _ = history.execute(request_from(client)) }
  Frozen.of(history)
}

// The receipt for `request_from(client)`, in a history that has only such requests.
pub fn receipt_for(
  client: ClientId,
  epoch: Epoch,
  position: Size,
  signers: [ReplicaId],
) -> Receipt {
  entry = Entry { request: request_from(client), outcome: :value(position + 1) }
  var receipt = Receipt(epoch, position, entry, signers[0])
  for signer in signers { receipt.sign(signer) }
  receipt
}

pub const mode_lists: List<Text> = [
  "direct chain majority",
  "direct majority",
  "chain majority",
  "majority",
]

// A setting of the modes, and up to a dozen changes in the first `span` ms. They're in no order,
// and some come in the same millisecond, or closer together than a switch takes.
pub fn with_mode_lines(text: Str, seed: u32, span: Int) -> Text {
  var rng = random.new(u64(seed) + 1), lines = "modes {mode_lists[rng.below(4)]}\n{text}\n", at = 0
  for _ in 0..rng.below(13) {
    at = if rng.below(3) == 0 { at + rng.below(2) * rng.below(20) } else { rng.below(span) }
    lines += "at {at} modes {mode_lists[rng.below(4)]}\n"
  }

  lines
}

// Up to eight `lead` lines in the first `span` ms, which bunch together in the same way.
pub fn with_lead_lines(text: Str, seed: u32, replicas: ReplicaCount, span: Int) -> Text {
  var rng = random.new(u64(seed) + 2), lines = "{text}\n", at = 0
  for _ in 0..rng.between(1, 8) {
    at = if rng.below(3) == 0 { at + rng.below(2) * rng.below(20) } else { rng.below(span) }
    lines += "at {at} lead r{rng.between(1, replicas)}\n"
  }

  lines
}
