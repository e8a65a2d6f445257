// Who may approve repairs, and the terms that the mechanic sets before the log begins.
import ./money { Amount, Tolerance, max_amount }

// Where several parties have approved one job, they pay in this order.
pub type Party = insurer | rental | owner

pub type Grace = Duration where it >= 0s

// What a day of storage costs. The ceiling is for the whole fee.
pub data StorageRate { daily: Amount, ceiling: Amount = max_amount }

pub data Terms {
  // Who is asked when nobody else will pay, and who collects the vehicle.
  customer: Party = :owner,
  // A party that isn't listed has no tolerance.
  tolerances: Map<Party, Tolerance> = Map(),
  // How long storage stays free after the customer has been told to collect.
  grace: Grace = 0s,
  // Without this, storage is on nobody's bill.
  storage_rate: StorageRate? = none,
  // The customer has signed for any job that's estimated at no more than this.
  small_job_limit: Amount? = none,
}

pub fn Terms.tolerance(self, party: Party) -> Tolerance {
  claim if @tolerances.get(party) is some(given) { result == given } else { result.percent == 0 }

  @tolerances.get(party) else Tolerance {}
}
