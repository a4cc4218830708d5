import ./helpers/samples {
  add_one, chain_epoch, first_epoch, majority_epoch, receipt_for, request_from,
}

fn waiting_client(epoch: Epoch) -> Client {
  var client = Client(0, 3, first_epoch)
  _ = client.receive(:redirect(epoch))
  _ = client.submit(add_one())
  client
}

test "a direct request goes to every replica, and needs all of their receipts" {
  var client = Client(0, 3, first_epoch)
  expect client.submit(add_one()) == broadcast(3, :request(first_epoch, request_from(0), 1))
  for replica in 0..3 {
    expect client.take_acknowledgement() is none
    expect client.receive(:receipt(receipt_for(0, first_epoch, 0, [replica]))) == []
  }

  expect client.take_acknowledgement() == receipt_for(0, first_epoch, 0, [0, 1, 2])
  expect client.pending is none and client.take_acknowledgement() is none
}

test "receipts that disagree bring one complaint of contention" {
  var client = waiting_client(first_epoch)
  _ = client.receive(:receipt(receipt_for(0, first_epoch, 0, [0])))
  expect client.receive(:receipt(receipt_for(0, first_epoch, 1, [1])))
    == [:to_replica(0, :complaint(0, first_epoch, :contention(request_from(0).id)))]
  expect client.receive(:receipt(receipt_for(0, first_epoch, 1, [2]))) == []
  expect client.take_acknowledgement() is none
}

test "a redirect resends the same request, and voids the receipts so far" {
  var client = waiting_client(first_epoch)
  _ = client.receive(:receipt(receipt_for(0, first_epoch, 0, [1])))
  expect client.receive(:redirect(majority_epoch))
    == [:to_replica(0, :request(majority_epoch, request_from(0), 2))]
  expect client.receive(:redirect(chain_epoch)) == []
  _ = client.receive(:receipt(receipt_for(0, first_epoch, 0, [2])))
  _ = client.receive(:receipt(receipt_for(0, majority_epoch, 0, [0])))
  expect client.take_acknowledgement() is none
}

test "after one retry, each timeout complains to the next replica" {
  var client = waiting_client(chain_epoch)
  expect client.time_out() == broadcast(3, :request(chain_epoch, request_from(0), 2))
  for replica in [1, 2, 0, 1] {
    expect client.time_out().last()
      == :to_replica(replica, :complaint(0, chain_epoch, :timeout(request_from(0).id)))
  }
}

test "a late receipt doesn't answer the next request, even for the same operation" {
  var client = waiting_client(first_epoch)
  late = ToClient.receipt(receipt_for(0, first_epoch, 0, [0, 1, 2]))
  _ = client.receive(late)
  expect client.take_acknowledgement() is not none

  _ = client.submit(add_one())
  expect client.receive(late) == [] and client.take_acknowledgement() is none
  expect client.pending?.id == RequestId { client: 0, sequence: 2 }
}

test "a client that has given up ignores receipts, redirects and timeouts" {
  var client = waiting_client(first_epoch)
  client.give_up()
  expect client.receive(:receipt(receipt_for(0, first_epoch, 0, [0, 1, 2]))) == []
  expect client.receive(:redirect(majority_epoch)) == [] and client.time_out() == []
  expect client.take_acknowledgement() is none
}
