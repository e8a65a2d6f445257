import random

fn event_of(text: Str) -> Event { parse("2027-01-04 08:30 {text}").entries[0].event }

fn complaint(text: Str) -> Text {
  _ = parse(text) catch bad { return "{bad.number}: {bad.message}" }
  "none"
}

test "the terms are read" {
  book = parse("""
    customer rental
    contact rental Red Dust Hire,  desk 2  # after hours too
    tolerance owner 7.5%
    tolerance insurer 10% up to $150
    grace 2d
    """)

  expect book.terms.customer == :rental and book.terms.grace == 48h
  expect book.contacts.get(:rental) == "Red Dust Hire, desk 2"
  expect book.terms.tolerance(:owner) == Tolerance { percent: 7.5 }
  expect book.terms.tolerance(:insurer) == Tolerance { percent: 10, ceiling: 150 }
  expect book.terms.tolerance(:rental) == Tolerance {}
}

test "a storage rate is read, with or without a ceiling" {
  expect parse("").terms.storage_rate is none
  expect parse("storage $45.50 a day").terms.storage_rate
    == StorageRate { daily: 45.50, ceiling: 1_000_000_000_000_000 }
  expect parse("storage 40 a day up to 200").terms.storage_rate
    == StorageRate { daily: 40, ceiling: 200 }
  expect complaint("storage 45 a week")
    == `1: expected storage AMOUNT a day [up to AMOUNT], but found "storage 45 a week"`
  expect complaint("storage 1.200 a day")
    == `1: expected an amount such as 1250.50, but found "1.200"`
  expect complaint("storage 4 a day\nstorage 5 a day up to 9") == "2: storage is set twice"
}

test "a limit for small jobs is read" {
  expect parse("").terms.small_job_limit is none
  expect parse("small jobs up to $150.50 # signed").terms.small_job_limit == 150.50
  expect complaint("2027-01-04 08:30 estimate a 5\nsmall jobs up to 150")
    == "2: the terms have to come before the first entry"
  expect complaint("jobs up to 150")
    == `1: expected a date, or customer, contact, tolerance, grace, storage or small jobs, but found "jobs up to 150"`
}

test "a contact keeps every word up to a # that stands alone" (seed: u64) {
  samples = ["Mia", "0491", "#88213,", "#a", "##", "#,", "no.#2", "desk#", "contact"]
  var rng = random.new(seed)
  details = List.filled_by(1 + rng.below(5), _ => "{samples[rng.below(samples.size)]}").join(" ")
  comment = each("", " #", " # weekdays", "\t#\t#2 # too")
  expect parse("contact rental {details}{comment}").contacts.get(:rental) == details
}

test "outside a contact's details, any word that begins with # starts a comment" {
  expect parse("#contact owner Mia\ngrace 2d #agreed") == parse("grace 2d")
  expect event_of("estimate contact 5 #front") == :estimate("contact", 5)
  expect complaint("contact #owner Mia") == `1: expected contact PARTY DETAILS, but found "contact"`
}

test "each kind of event is read" {
  expect event_of("estimate tyre 200") == :estimate("tyre", 200)
  expect event_of("finding cyl#2 $90.5 # cracked") == :estimate("cyl#2", 90.50)
  expect event_of("revise tyre 0.01") == :revise("tyre", 0.01)
  expect event_of("depends tyre on hub") == :depends("tyre", "hub")
  expect event_of("unsafe tyre") == :unsafe("tyre")
  expect event_of("refer tyre to rental") == :refer(:rental, "tyre")
  expect event_of("missed owner") == :missed(:owner)
  expect event_of("unclear insurer tyre") == :unclear(:insurer, "tyre")
  expect event_of("approve owner tyre 200") == :approve(:owner, "tyre", 200)
  expect event_of("decline owner tyre") == :withdraw(:owner, "tyre")
  expect event_of("withdraw owner tyre") == :withdraw(:owner, "tyre")
  expect event_of("accept owner tyre 20") == :accept(:owner, "tyre", 20)
  expect event_of("parts tyre 150") == :parts("tyre", 150)
  expect event_of("work tyre 50") == :work("tyre", 50)
  expect event_of("reassembled tyre") == :reassembled("tyre")
  expect event_of("done tyre") == :done("tyre")
  expect event_of("told owner") == :told(:owner)
  expect event_of("collected") == :collected
  expect event_of("paid owner $1000") == :paid(:owner, 1000)
  expect event_of("refunded rental 5.65") == :refunded(:rental, 5.65)
  expect event_of("move tyre 80 from owner to insurer") == :move("tyre", 80, :owner, :insurer)
}

test "entries keep their times and lines, past a byte-order mark, comments and blank lines" {
  book = parse("\u{feff}# A ute\r\n\r\n  1970-01-02\t01:30 collected\r\n")
  expect book.entries == [Entry { at: Moment.epoch() + 25h + 30m, event: :collected }]
  expect book.line_numbers == [3]
}

test "no line is lost, however the one before it ends" (seed: u64) {
  // These are all of Unicode's line breaks.
  breaks = ["\n", "\r\n", "\r", "\u{b}", "\u{c}", "\u{85}", "\u{2028}", "\u{2029}"]
  remarks = ["", " ", " # a remark", " #"]
  var rng = random.new(seed)
  var text = "contact owner Zoë", entry_lines = List<Int>()
  for number in 2..12 {
    text += "{remarks[rng.below(remarks.size)]}{breaks[rng.below(breaks.size)]} "
    if rng.below(3) == 0 { continue }
    text += "2027-01-04 08:30 work tyre {number}"
    entry_lines.push(number)
  }

  book = parse(text)
  expect book.contacts.get(:owner) == "Zoë" and book.line_numbers == entry_lines
  expect book.entries.map(entry => entry.event)
    == entry_lines.map(number => event_of("work tyre {number}"))
}

test "any amount is read to the cent" (amount: Amount) {
  word = "{amount.units / 100}.{(amount.units % 100).zero_pad(2)}"
  expect event_of("approve owner tyre {word}") == :approve(:owner, "tyre", amount)
}

expect event_of("estimate a 1.2") == :estimate("a", 1.20)
expect event_of("estimate a 1.20") == :estimate("a", 1.20)

// A percentage isn't an amount, and nobody means thousands by it.
expect parse("tolerance owner 7.500%").terms.tolerance(:owner) == Tolerance { percent: 7.5 }

test "an amount is never rounded or guessed at" {
  word = each("1.005", "-5", "+5", "1e3", "1,200", "$", ".", "1.2.3", "99999999999999999999")
  expect complaint("2027-01-04 08:30 work tyre {word}")
    == "1: expected an amount such as 1250.50, but found \"{word}\""
}

test "wherever an amount goes, it can have two digits after the point and no more" (
  whole: u32,
  cents: u8,
  zeros: u8,
) {
  start = each(
    "tolerance owner 10% up to",
    "storage 45 a day up to",
    "small jobs up to",
    "2027-01-04 08:30 estimate tyre",
    "2027-01-04 08:30 finding tyre",
    "2027-01-04 08:30 revise tyre",
    "2027-01-04 08:30 approve owner tyre",
    "2027-01-04 08:30 accept owner tyre",
    "2027-01-04 08:30 parts tyre",
    "2027-01-04 08:30 work tyre",
    "2027-01-04 08:30 paid owner",
    "2027-01-04 08:30 refunded owner",
  )

  exact = "{each("", "$")}{whole}.{(cents % 100).zero_pad(2)}"
  expect complaint("{start} {exact}") == "none"

  too_fine = exact + "0".repeat(1 + Int(zeros) % 20)
  expect complaint("{start} {too_fine}")
    == "1: expected an amount such as 1250.50, but found \"{too_fine}\""
}

test "a mistake is reported with its line" {
  expect complaint("\n2027-01-04 08:30 approve owner tyre")
    == `2: expected approve PARTY JOB AMOUNT, but found "approve owner tyre"`
  expect complaint("2027-01-04 08:30 paid 5") == `1: expected paid PARTY AMOUNT, but found "paid 5"`
  expect complaint("2027-01-04 08:30 move a 5 to owner from rental")
    == `1: expected move JOB AMOUNT from PARTY to PARTY, but found "move a 5 to owner from rental"`
  expect complaint("2027-01-04 08:30 move a 1.200 from owner to rental")
    == `1: expected an amount such as 1250.50, but found "1.200"`
  expect complaint("2027-01-04 08:30 told Mia")
    == `1: expected owner, insurer or rental, but found "Mia"`
  expect complaint("2027-02-29 08:30 collected")
    == `1: expected a time such as 2027-01-04 08:30, but found "2027-02-29 08:30"`
  expect complaint("2027-01-04 collected")
    == `1: expected DATE TIME EVENT, but found "2027-01-04 collected"`
  expect complaint("2027-01-04 08:30 work a 1000000000000000.01")
    == `1: expected at most 1000000000000000.00, but found "1000000000000000.01"`
  expect complaint("tolerance owner 10")
    == `1: expected a percentage from 0% to 100%, but found "10"`
  expect complaint("tolerance owner 101%")
    == `1: expected a percentage from 0% to 100%, but found "101%"`
  expect complaint("grace -1h")
    == `1: expected whole hours or days, such as 48h or 3d, but found "-1h"`
  expect complaint("grace 1m")
    == `1: expected whole hours or days, such as 48h or 3d, but found "1m"`
}

test "the terms can't be changed" {
  expect complaint("tolerance owner 5%\ntolerance owner 9%") == "2: tolerance owner is set twice"
  expect complaint("customer owner\ncustomer rental") == "2: customer is set twice"
  expect complaint("grace 1h\ngrace 2h") == "2: grace is set twice"
  expect complaint("2027-01-04 08:30 missed owner\ngrace 1h")
    == "2: the terms have to come before the first entry"
}
