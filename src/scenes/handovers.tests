// Registering a pouch, handing it over, and its chain of custody.
import server/scenarios
import ./helpers { ask, chain, restart, with_server }

with scenarios

test "a seal number and an item are each accepted once, even across a restart" {
  with_server(() => {
    expect ask("ann", "REGISTER 42 memo-1") == "OK 1"
    restart(each(false, true))
    expect ask("bo", "REGISTER 0042") == "ERR seal_used"
    expect ask("bo", "REGISTER 43 memo-2 MEMO-1") == "ERR item_in_use"
    expect ask("ida", "REGISTER 43") == "ERR forbidden"
    expect ask("bo", "REGISTER 43 memo-2") == "OK 2"
  })
}

test "a pouch changes hands only when its receiver acknowledges its holder's offer" {
  with_server(() => {
    expect ask("ann", "REGISTER 7 memo") == "OK 1"
    expect ask("bo", "ACK 7 1") == "ERR no_such_offer"
    expect ask("bo", "OFFER 7 cy") == "ERR not_holder"
    expect ask("ann", "OFFER 8 bo") == "ERR unknown_pouch"
    expect ask("ann", "OFFER 7 ann") == "ERR same_party"
    expect ask("ann", "OFFER 7 ida") == "ERR unknown_receiver"
    expect ask("ann", "OFFER 7 nobody") == "ERR unknown_receiver"
    expect ask("ann", "OFFER 7 bo") == "OK 2"
    expect ask("ann", "OFFER 7 cy") == "ERR on_offer"

    restart(each(false, true))
    expect ask("ann", "ACK 7 2") == "ERR not_receiver"
    expect ask("cy", "ACK 7 2") == "ERR not_receiver"
    expect ask("bo", "STATUS 7") == "OK sealed holder=ann handover=2 to=bo"
    expect ask("bo", "ACK 7 2") == "OK 3"
    expect ask("bo", "ACK 7 2") == "ERR no_such_offer"
    expect ask("ida", "STATUS 7") == "OK sealed holder=bo"
    expect ask("ida", "STATUS 8") == "ERR unknown_pouch"
  })
}

test "an acknowledgement of a canceled handover doesn't complete a later one" {
  with_server(() => {
    expect ask("ann", "REGISTER 7") == "OK 1"
    expect ask("ann", "OFFER 7 bo") == "OK 2"
    expect ask("cy", "CANCEL 7 2") == "ERR not_involved"
    expect ask(each("ann", "bo"), "CANCEL 7 2") == "OK 3"
    expect ask("ann", "OFFER 7 bo") == "OK 4"
    expect ask("bo", "ACK 7 2") == "ERR no_such_offer"
    expect ask("bo", "CANCEL 7 2") == "ERR no_such_offer"
    expect ask("bo", "STATUS 7") == "OK sealed holder=ann handover=4 to=bo"
  })
}

test "a chain of custody has each accepted step, with its time and its party" {
  with_server(() => {
    expect ask("ann", "REGISTER 7 memo key") == "OK 1"
    expect ask("ann", "REGISTER 8") == "OK 2"
    expect ask("ann", "OFFER 7 cy") == "OK 3"
    expect ask("cy", "CANCEL 7 3") == "OK 4"
    expect ask("ann", "OFFER 7 bo") == "OK 5"
    expect ask("cy", "ACK 7 5") == "ERR not_receiver"
    expect ask("bo", "ACK 7 5") == "OK 6"
    listing = ask("ann", "CHAIN 7")
    expect listing.starts_with("OK 5\n1 2027-03-01T09:0")

    restart(each(false, true))
    expect ask("ida", "CHAIN 7") == listing
    expect chain(7) == [
      "1 ann REGISTER 7 MEMO KEY",
      "3 ann OFFER 7 cy",
      "4 cy CANCEL 7 3",
      "5 ann OFFER 7 bo",
      "6 bo ACK 7 5",
    ]
    expect ask("bo", "CHAIN 7") == "ERR forbidden"
    expect ask("ida", "CHAIN 9") == "ERR unknown_pouch"
  })
}
