import ./events { Entry, Event }
import ./money { Tolerance }
import ./repairs { RepairOrder }
import ./terms { Party, Terms }

pub fn hour(n: Int) -> Moment { Moment.epoch() + 1h * n }

pub fn ten_percent() -> Terms {
  Terms { tolerances: Map.of(Party.all, party => (party, Tolerance { percent: 10 })) }
}

// Replays one event an hour, from hour 0, with a tolerance of 10% for everyone.
pub fn after(events: List<Event>) -> RepairOrder {
  var order = RepairOrder.new(ten_percent())
  for n, event in events { order.apply(Entry { at: hour(n), event }) }
  order
}
