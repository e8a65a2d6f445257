// Whether an entry can be true, given the log so far.
import ./events { Entry, Problem }
import ./money { max_amount }
import ./permission { Jobs, prerequisites, waits_for }
import ./promises
import ./repairs { RepairOrder }

// Fails with the first Problem that it finds.
pub fn check(order: RepairOrder, entry: Entry) {
  claim succeeds == promises.can_take(order, entry)

  if order.as_of is some(latest) and entry.at < latest { fail Problem.out_of_order }

  event = entry.event
  if order.collected_at is not none and not event.is_call() and not event.settles_account() {
    fail Problem.already_collected
  }

  match event {
    :estimate(name, _) => if order.jobs.has(name) { fail Problem.duplicate_job(name) }
    :revise(name, _) | :unsafe(name) | :reassembled(name) => check_unfinished(order.jobs, name)
    :depends(name, other) => {
      check_unfinished(order.jobs, name)
      check_known(order.jobs, other)
      if name == other or prerequisites(order.jobs, other).has(name) {
        fail Problem.circular(name, other)
      }
    }
    :missed(_) | :told(_) | :collected => {}
    :refer(_, name) | :unclear(_, name) | :approve(_, name, _) | :withdraw(_, name) =>
      check_known(order.jobs, name)
    :accept(_, name, amount) => {
      check_known(order.jobs, name)
      unbilled = order.jobs[name].unbilled
      if amount > unbilled { fail Problem.too_much_accepted(name, unbilled) }
    }
    :parts(name, cost) | :work(name, cost) => {
      check_unfinished(order.jobs, name)
      if order.spent + cost > max_amount { fail Problem.total_too_large }
    }
    :done(name) => {
      check_unfinished(order.jobs, name)
      if waits_for(order.jobs, name).first() is some(other) {
        fail Problem.done_too_soon(name, other)
      }

      // All that it depends on is done, so only its own approvals can stop it.
      job = order.jobs[name]
      if job.is_unsafe and not job.has_had_work and job.gap() is not none {
        fail Problem.done_without_work(name)
      }
    }
    :paid(party, amount) => if order.paid_by(party) + amount > max_amount {
      fail Problem.too_much_paid(party)
    }
    :refunded(party, amount) => {
      owed = max(-order.balance(party, entry.at), 0)
      if amount > owed { fail Problem.too_much_refunded(party, owed) }
    }
    :move(name, amount, from, to) => {
      check_known(order.jobs, name)
      if from == to { fail Problem.moved_to_same_party(to) }
      if order.jobs[name].approval(to).cap is none { fail Problem.moved_without_approval(name, to) }
      most = order.jobs[name].movable(from, to)
      if amount > most { fail Problem.too_much_moved(name, most) }
    }
  }
}

fn check_known(jobs: Jobs, name: Str) {
  if not jobs.has(name) { fail Problem.unknown_job(name) }
}

fn check_unfinished(jobs: Jobs, name: Str) {
  check_known(jobs, name)
  if jobs[name].is_done { fail Problem.already_done(name) }
}
