// How each kind of entry changes a RepairOrder, once `apply` has checked that it can be true.
part of repairs

fn RepairOrder.record(edit self, entry: Entry) {
  proved require if entry.event is :estimate(name, _) { not @jobs.has(name) }

  // This is proved here, apart from the rest of `apply`, to keep the proof small.
  claim promises.jobs_follow(entry.event, old @jobs, @jobs, @terms)

  customer = @terms.customer
  match entry.event {
    :estimate(name, amount) => @jobs[name] = Job.new(amount, @terms)
    :revise(name, amount) => @jobs[name].revise(amount, @terms)
    :depends(name, other) => @jobs[name].depend_on(other)
    :unsafe(name) => @jobs[name].mark_unsafe()
    :refer(party, name) => calls.record_referral(edit @jobs[name], party)
    :missed(party) => @missed[Int(party)] += 1
    :unclear(party, name) => @jobs[name].note_unclear(party)
    :approve(party, name, cap) => calls.record_yes(edit @jobs[name], customer, party, cap)
    :withdraw(party, name) => calls.record_no(edit @jobs[name], customer, party)
    :accept(party, name, amount) => calls.record_acceptance(edit @jobs[name], party, amount)
    :parts(name, cost) => @spend(entry.at, name, cost)
    :work(name, cost) => {
      @spend(entry.at, name, cost)
      @jobs[name].note_work()
    }
    :reassembled(name) => @jobs[name].reassemble()
    :done(name) => @jobs[name].finish()
    :told(party) => if party == customer and @can_leave() { @storage.give_notice(entry.at) }
    :collected => @collected_at = entry.at
    :paid(party, amount) => @paid[Int(party)] += amount
    :refunded(party, amount) => @refunded[Int(party)] += amount
    :move(name, amount, from, to) => calls.record_move(edit @jobs[name], customer, amount, from, to)
  }
}

// Who pays for a cost is settled when it's incurred, so no later withdrawal can move it.
fn RepairOrder.spend(edit self, at: Moment, name: Str, cost: Amount) {
  hold = hold_on(@jobs, name)
  var amount = cost
  if hold is none { amount = @jobs[name].bill(cost) } else { @jobs[name].carry(cost) }

  @spent += cost
  if amount > 0 {
    @unauthorized.push(Unauthorized { at, job: name, amount, reason: hold else :own(:used_up) })
  }
}

fn RepairOrder.can_leave(self) -> Bool { @departure() is :by_tow | :driven }
