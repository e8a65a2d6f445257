// Reads the text of a log: the terms, and then one dated entry on each line. README.md has the
// format.
import time
import ./events { Entry, Event }
import ./money { Amount, Dollars, Hundredths, Percent, Tolerance, max_amount }
import ./terms { Grace, Party, StorageRate, Terms }

pub data Logbook {
  terms: Terms = Terms {},
  contacts: Map<Party, Text> = Map(),
  entries: List<Entry> = [],
  // The line that each entry is on.
  line_numbers: List<Int> = [],
}

pub data BadLine { number: Int, message: Text }

type Mistake { message: Text }

// One line of the terms.
type Term =
  | customer(Party)
  | grace(Grace)
  | storage(StorageRate)
  | small_jobs(limit: Amount)
  | contact(party: Party, details: Text)
  | tolerance(party: Party, tolerance: Tolerance)

pub fn parse(bytes: [u8]) -> Logbook {
  var book = Logbook {}, terms_seen = Set<Text>(), number = 0
  text = with_line_feeds(bytes.strip_prefix("\u{feff}") else bytes)
  for raw_line in text.split('\n') {
    number += 1
    line = raw_line.utf8() else fail BadLine { number, message: "this isn't UTF-8 text" }
    all_words = line.words().list()
    words = without_comment(all_words)
    if words.is_empty() { continue }

    {
      if words[0][0].is_digit() {
        book.entries.push(parse_entry(words))
        book.line_numbers.push(number)
      } else {
        term = parse_term(words)

        // Either of these would change, unnoticed, the terms that earlier approvals were given on.
        if not book.entries.is_empty() {
          fail Mistake { message: "the terms have to come before the first entry" }
        }

        if not terms_seen.add(term.title()) {
          fail Mistake { message: "{term.title()} is set twice" }
        }

        book.set_term(term)
      }
    } catch mistake {
      fail BadLine { number, message: mistake.message }
    }
  }

  book
}

// Every kind of line break has to count, or a comment or a contact would swallow the next entry.
fn with_line_feeds(bytes: [u8]) -> List<u8> {
  var text = bytes.replace("\r\n", "\n")
  for line_break in ["\r", "\u{b}", "\u{c}", "\u{85}", "\u{2028}", "\u{2029}"] {
    text = text.replace(line_break, "\n")
  }

  text
}

// A contact's details may have a number such as #88213, so there only a # by itself starts a
// comment.
fn without_comment(words: [Str]) -> [Str] {
  for position, word in words {
    is_detail = position >= 2 and words[0] == "contact"
    if word == "#" or (word.starts_with("#") and not is_detail) { return words[..position] }
  }

  words
}

fn Logbook.set_term(edit self, term: Term) {
  match term {
    :customer(party) => @terms.customer = party
    :grace(length) => @terms.grace = length
    :storage(rate) => @terms.storage_rate = rate
    :small_jobs(limit) => @terms.small_job_limit = limit
    :contact(party, details) => @contacts[party] = details
    :tolerance(party, tolerance) => @terms.tolerances[party] = tolerance
  }
}

// A log can have only one term with each title.
fn Term.title(self) -> Text {
  match self {
    :customer(_) => "customer"
    :grace(_) => "grace"
    :storage(_) => "storage"
    :small_jobs(_) => "small jobs"
    :contact(party, _) => "contact {party.name}"
    :tolerance(party, _) => "tolerance {party.name}"
  }
}

fn parse_term(words: [Str]) -> Term {
  match words {
    ["customer", party] => :customer(parse_party(party))
    ["grace", length] => :grace(parse_grace(length))
    ["storage", daily, "a", "day"] => :storage(StorageRate { daily: parse_amount(daily) })
    ["storage", daily, "a", "day", "up", "to", ceiling] =>
      :storage(StorageRate { daily: parse_amount(daily), ceiling: parse_amount(ceiling) })
    ["small", "jobs", "up", "to", limit] => :small_jobs(parse_amount(limit))
    ["contact", party, _, ..] => :contact(parse_party(party), words[2..].join(" "))
    ["tolerance", party, percent] =>
      :tolerance(parse_party(party), Tolerance { percent: parse_percent(percent) })
    ["tolerance", party, percent, "up", "to", ceiling] => :tolerance(parse_party(party), Tolerance {
      percent: parse_percent(percent),
      ceiling: parse_amount(ceiling),
    })
    else => fail expected(term_form(words[0]), words.join(" "))
  }
}

table term_form(word: Str) -> Str {
  "customer"  => "customer PARTY"
  "grace"     => "grace LENGTH"
  "storage"   => "storage AMOUNT a day [up to AMOUNT]"
  "small"     => "small jobs up to AMOUNT"
  "contact"   => "contact PARTY DETAILS"
  "tolerance" => "tolerance PARTY PERCENT [up to AMOUNT]"
  else        => "a date, or customer, contact, tolerance, grace, storage or small jobs"
}

fn parse_entry(words: [Str]) -> Entry {
  [date, clock, _, ..] = words else fail expected("DATE TIME EVENT", words.join(" "))
  at = parse_date_and_clock(date, clock)
    else fail expected("a time such as 2027-01-04 08:30", "{date} {clock}")
  Entry { at, event: parse_event(words[2..]) }
}

fn parse_event(words: [Str]) -> Event {
  match words {
    ["estimate" | "finding", job, amount] => :estimate(job, parse_amount(amount))
    ["revise", job, amount] => :revise(job, parse_amount(amount))
    ["depends", job, "on", other] => :depends(job, other)
    ["unsafe", job] => :unsafe(job)
    ["refer", job, "to", party] => :refer(parse_party(party), job)
    ["missed", party] => :missed(parse_party(party))
    ["unclear", party, job] => :unclear(parse_party(party), job)
    ["approve", party, job, cap] => :approve(parse_party(party), job, parse_amount(cap))
    ["decline" | "withdraw", party, job] => :withdraw(parse_party(party), job)
    ["accept", party, job, amount] => :accept(parse_party(party), job, parse_amount(amount))
    ["parts", job, cost] => :parts(job, parse_amount(cost))
    ["work", job, cost] => :work(job, parse_amount(cost))
    ["reassembled", job] => :reassembled(job)
    ["done", job] => :done(job)
    ["told", party] => :told(parse_party(party))
    ["collected"] => :collected
    ["paid", party, amount] => :paid(parse_party(party), parse_amount(amount))
    ["refunded", party, amount] => :refunded(parse_party(party), parse_amount(amount))
    ["move", job, amount, "from", from, "to", to] =>
      :move(job, parse_amount(amount), parse_party(from), parse_party(to))
    else => fail expected(event_form(words[0]), words.join(" "))
  }
}

table event_form(word: Str) -> Text {
  "estimate" or "finding" or "revise"  => "{word} JOB AMOUNT"
  "depends"                            => "depends JOB on JOB"
  "unsafe" or "reassembled" or "done"  => "{word} JOB"
  "refer"                              => "refer JOB to PARTY"
  "missed" or "told"                   => "{word} PARTY"
  "unclear" or "decline" or "withdraw" => "{word} PARTY JOB"
  "approve" or "accept"                => "{word} PARTY JOB AMOUNT"
  "parts" or "work"                    => "{word} JOB AMOUNT"
  "collected"                          => "collected by itself"
  "paid" or "refunded"                 => "{word} PARTY AMOUNT"
  "move"                               => "move JOB AMOUNT from PARTY to PARTY"
  else                                 => "an event such as estimate, approve or work"
}

// Reads a time such as "2027-01-04 08:30".
pub fn parse_time(text: Str) -> Moment? {
  (date, clock) = text.cut(' ')
  parse_date_and_clock(date, try clock)
}

// Times are read off the workshop's clock, to the minute, and are held as if that showed UTC.
fn parse_date_and_clock(date: Str, clock: Str) -> Moment? {
  if clock.size != "HH:MM".size { return none }
  day = try time.Date.parse(date)
  day.at(try time.TimeOfDay.parse(clock))
}

fn parse_party(word: Str) -> Party {
  Party.from_name(word) else fail expected("owner, insurer or rental", word)
}

// Signs and exponents are left out, since in a handwritten amount they'd be slips.
fn parse_decimal(word: Str) -> Hundredths? {
  if word.bytes.all(byte => byte is '0'..='9' | '.') { Hundredths.read(word) } else { none }
}

// A third digit after the point is refused even if it's a zero, since 1.100 is a slip for 1,100.
fn parse_dollars(word: Str) -> Dollars? {
  (_, cents) = word.cut('.')
  if cents is some(digits) and digits.size > 2 { return none }
  number = try parse_decimal(word.trim_prefix("$"))
  Dollars.units(number.units)
}

fn parse_amount(word: Str) -> Amount {
  dollars = parse_dollars(word) else fail expected("an amount such as 1250.50", word)
  Amount.of(dollars) else fail expected("at most {max_amount}", word)
}

fn parse_percent(word: Str) -> Percent {
  if word.strip_suffix("%") is some(digits)
      and parse_decimal(digits) is some(number)
      and number <= 100 {
    return number
  }

  fail expected("a percentage from 0% to 100%", word)
}

// Anything finer than hours is refused, so that 1m can't be meant as a month and read as a minute.
fn parse_grace(word: Str) -> Grace {
  if time.parse_duration(word) is some(length) and length >= 0s and length % 1h == 0s {
    return length
  }

  fail expected("whole hours or days, such as 48h or 3d", word)
}

fn expected(wanted: Str, found: Str) -> Mistake {
  Mistake { message: "expected {wanted}, but found \"{found}\"" }
}
