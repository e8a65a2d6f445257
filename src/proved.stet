// What must never happen to the people who rely on the library, stated from a log to the answer
// that the library gives for it.
import ./events { Entry }
import ./history { facts_in, is_logged }
import ./promises { facts_of }
import ./repairs { replay }
import ./terms { Terms }

pub proof fn an_unsafe_vehicle_is_never_called_drivable(terms: Terms, log: [Entry], name: Text) {
  require is_logged(log, :unsafe(name)) and not is_logged(log, :done(name))

  claim if replay(terms, log) returns order { order.departure() != :driven }

  prove if replay(terms, log) returns order { facts_of(order.jobs, name) == facts_in(log, name) }
}

pub proof fn a_vehicle_in_pieces_is_never_called_drivable(
  terms: Terms,
  log: [Entry],
  name: Text,
  position: Int,
) {
  require log.get(position) is some(entry) and entry.event is :work(job, _) and job == name
  require every later in position..log.size {
    log[later].event != :reassembled(name) and log[later].event != :done(name)
  }

  claim if replay(terms, log) returns order { order.departure() != :driven }

  prove if replay(terms, log) returns order { facts_of(order.jobs, name) == facts_in(log, name) }

  stays_apart(log, name, position)
}

proof fn stays_apart(log: [Entry], name: Text, position: Int) {
  require log.get(position) is some(entry) and entry.event is :work(job, _) and job == name
  require every later in position..log.size {
    log[later].event != :reassembled(name) and log[later].event != :done(name)
  }

  claim facts_in(log, name).is_apart

  if position < log.size - 1 { stays_apart(log[..log.size - 1], name, position) }
}
