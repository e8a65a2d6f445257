import ./events { Entry, Event }
import ./money { Tolerance }
import ./repairs { RepairOrder }
import ./terms { Party, Terms }

pub fn hour(n: Int) -> Moment { Moment.epoch() + 1h * n }

fn usual_terms() -> Terms {
  Terms { tolerances: Map.of(Party.all, party => (party, Tolerance { percent: 10 })), grace: 2h }
}

// Replays one event an hour, from hour 0, with a tolerance of 10% for everyone and 2 hours' grace.
pub fn after(events: List<Event>) -> RepairOrder {
  var order = RepairOrder.new(usual_terms())
  for n, event in events { order.apply(Entry { at: hour(n), event }) }
  order
}
