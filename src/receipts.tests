import ./helpers/samples { chain_epoch, majority_epoch, receipt_for }

test "the chain needs every signature, and the majority mode more than half" {
  expect not receipt_for(0, chain_epoch, 0, [0, 1, 2]).has_quorum(4)
  expect receipt_for(0, chain_epoch, 0, [0, 1, 2, 3]).has_quorum(4)
  expect not receipt_for(0, majority_epoch, 0, [0, 1]).has_quorum(4)
  expect receipt_for(0, majority_epoch, 0, [0, 1, 3]).has_quorum(4)
}

test "a repeated signature counts once" {
  var receipt = receipt_for(0, majority_epoch, 0, [0, 1])
  receipt.add_signers(receipt_for(0, majority_epoch, 0, [0, 2]))
  expect receipt.signers == [0, 1, 2]
}
