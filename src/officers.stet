// An officer's connection, which lists what the firms received about a customer.
import server/listener
import server/store
import ./record { CustomerId }
import ./state { database }
import ./wire

// A list is read from the disk and sent in batches, so it can be of any length.
const batch_size = 16

pub fn serve(edit connection: listener.Connection) {
  loop {
    :list(listing) = wire.receive<wire.OfficerCommand>(edit connection) else return
    send_list(edit connection, listing.customer)
  }
}

fn send_list(edit connection: listener.Connection, customer: CustomerId) {
  var count = 0
  loop {
    first = count
    batch = store.read_state(
      database.state(),
      state => state.disclosures_from(customer, first, batch_size),
    ) catch e {
      Log.line("can't read the disclosures: {e}")
      return wire.send(edit connection, wire.refusal(:unavailable))
    }

    count += batch.size
    if batch.is_empty() { return wire.send(edit connection, :end(wire.End { count })) }
    for disclosure in batch { wire.send(edit connection, :disclosure(disclosure)) }
  }
}
