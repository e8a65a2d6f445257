// Entries that can't be true, and the reasons that are given for refusing them.
import server/scenarios { CommandResult, run_command }
import ./helpers { after, hour, log_of, report_after, section_of }
import ./main { report_on, with_tool }
import ./repairs { BadEntry, replay }
import ./terms { Terms }

// Why the last of these events is refused, when the hub depends on the tyre.
fn refusal(events: List<Text>) -> Text {
  lines = ["estimate tyre 200", "estimate hub 90", "depends hub on tyre"] + events
  _ = report_on(log_of(lines), none) catch bad {
    expect bad.number == lines.size
    return bad.message
  }

  "none"
}

test "an entry that contradicts the log is refused" {
  expect after([:work("tyre", 1)]) fails Problem.unknown_job("tyre")
  expect after([:withdraw(:owner, "tyre")]) fails Problem.unknown_job("tyre")
  expect after([:estimate("tyre", 1), :estimate("tyre", 2)]) fails Problem.duplicate_job("tyre")
  expect after([:estimate("tyre", 1), :done("tyre"), :parts("tyre", 1)]) fails Problem.already_done(
    "tyre"
  )
  expect after([
    :estimate("a", 1),
    :estimate("b", 1),
    :work("a", max_amount),
    :work("b", 0.01),
  ]) fails Problem.total_too_large
}

test "a replay says which entry is out of order" {
  log = [
    Entry { at: hour(2), event: :estimate("tyre", 200) },
    Entry { at: hour(1), event: :done("tyre") },
  ]

  expect replay(Terms {}, log) fails BadEntry { position: 1, problem: :out_of_order }
}

test "a refusal says which job is at fault, and why" {
  expect refusal(["finding tyre 5"]) == "tyre already has an estimate, which revise can change"
  expect refusal(["done tyre", "work tyre 5"]) == "tyre is already done"
  expect refusal(["depends tyre on hub"]) == "if tyre depended on hub, it would depend on itself"
  expect refusal(["done hub"]) == "hub can't be done before tyre, which it depends on"
  expect refusal(["parts hub 5", "accept owner hub 5.01"])
    == "only $5.00 of what was spent on hub is unbilled"
  expect refusal(["collected", "collected"])
    == "the vehicle has been collected, so only calls, payments, refunds and moves can be logged"
  expect refusal(["work hub 1000000000000000", "parts tyre 0.01"])
    == "the total cost is too large to add up"
}

test "an unsafe job that's stopped and was never worked on can't be done" with scenarios {
  stopped: List<Text> = each(
    ["decline owner brakes"],
    ["approve insurer brakes 400"],
    [],
    ["parts brakes 500"],
    ["approve owner brakes 500", "parts brakes 600"],
    ["estimate wiper 20", "work wiper 20"],
  )

  events = ["estimate brakes 500", "unsafe brakes"] + stopped + ["done brakes"]
  why = "brakes is unsafe and stopped, and has had no work, so log the work first"
  with_tool(() => {
    expect run_command("", input: log_of(events))
      == CommandResult { exit_code: 1, stderr: "repairs: line {events.size}: {why}\n" }
  })
}

test "a `done` that's too soon is refused for that, even if the job is also unsafe" with scenarios {
  jobs: List<Text> = ["estimate brakes 500", "unsafe brakes", "estimate hub 90"]
  with_tool(() => {
    expect run_command("", input: log_of(jobs + ["depends brakes on hub", "done brakes"]))
      == CommandResult {
        exit_code: 1,
        stderr: "repairs: line 5: brakes can't be done before hub, which it depends on\n",
      }
  })
}

test "a job can be done if it has had any work, may go ahead or isn't unsafe" {
  between: List<Text> = each(
    ["unsafe brakes", "decline owner brakes", "work brakes 0"],
    ["work brakes 80", "reassembled brakes", "unsafe brakes", "decline owner brakes"],
    ["unsafe brakes", "approve owner brakes 500", "parts brakes 500"],
    ["decline owner brakes"],
  )

  expect section_of(report_after(["estimate brakes 500"] + between + ["done brakes"]), "Vehicle")
    == ["can be driven away"]
}

test "each party's payments can total the largest amount, whatever has been refunded" {
  most: List<Text> = ["collected", "paid owner 999999999999999.99", "paid owner 0.01"]
  expect refusal(most + ["paid insurer 1000000000000000", "refunded owner 1000000000000000"])
    == "none"
  expect refusal(most + ["refunded owner 5", "paid owner 0.01"])
    == "the owner's payments are too large to add up"
}

test "a party that owes money can be refunded nothing" {
  billed: List<Text> = ["approve owner tyre 200", "parts tyre 50", "paid owner 20", "paid rental 9"]
  expect refusal(billed + ["refunded owner 0"]) == "none"
  expect refusal(billed + ["refunded owner 0.01"]) == "the owner is owed only $0.00"
}
