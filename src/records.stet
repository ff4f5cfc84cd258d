// A show's first and last lines, which record the chain that it was made for and its length.
// They're comments, so a sender ignores them.

import unicode
import ./fixture { Hardware, Order }
import ./plan
import ./source { Line, file_mistake }

const made_for_label = "made for:"
const end_label = "end of show:"

// An older or handwritten show has no records, and so no `made_for`.
pub data Show { made_for: List<Hardware>?, messages: List<Line> }

// A line of a show that's a message or a record.
type Entry = message | made_for(List<Hardware>) | end_of_show(count: Int) | malformed(line: Int)

pub fn made_for(wiring: [Hardware]) -> Text {
  "{made_for_label} {wiring.map(hardware => hardware.summary()).join(", ")}"
}

// This doesn't use `with_noun`, which would put commas in the count.
pub fn end_of_show(count: Int) -> Text { "{end_label} {count} messages" }

// Refuses a show that is empty, or isn't as its records say. The messages' bytes aren't looked at.
pub fn parse(text: Str) -> Show {
  claim if succeeds { result.messages.size > 0 }

  // The chain that's returned is the one that the check found.
  claim if succeeds {
    any check returned wiring { wiring == result.made_for }
  }

  var lines = source.lines_and_comments(text)
  wiring = check(lines.filter_map(line => entry(line)))
  lines.retain(line => not line.words.is_empty())
  if lines.is_empty() { fail file_mistake("the show has no messages") }

  Show { made_for: wiring, messages: lines }
}

// Whether this line of a file is a well-formed first record, for any chain.
pub fn is_made_for(line: [u8]) -> Bool {
  text = line.utf8() else return false
  lines = source.lines_and_comments(text) catch _ { return false }
  lines is [only] and entry(only) is some(:made_for(_))
}

// Returns the chain that the show was made for, or none if it has no records.
fn check(entries: [Entry]) -> List<Hardware>? {
  claim succeeds == (has_no_records(entries) or is_whole(entries))
  claim if succeeds { (result is none) == has_no_records(entries) }
  claim if succeeds and result is some(wiring) {
    entries[0] is :made_for(first) and first == wiring
  }

  messages = entries.count(entry => entry is :message)
  if messages == entries.size { return none }
  if entries.first_where(entry => entry is :malformed(_)) is some(:malformed(line)) {
    fail damaged("the record on line {line} can't be read")
  }

  some(:made_for(wiring)) =
    entries.first() else fail damaged("it doesn't begin with '{made_for_label}'")
  some(:end_of_show(count)) = entries.last() else fail damaged("it doesn't end with '{end_label}'")
  if messages != entries.size - 2 { fail damaged("it has more than two records") }
  if messages != count {
    fail damaged(
      "it should have {count.with_noun("message", "messages")}, but has {messages.with_commas()}"
    )
  }

  copy wiring
}

fn damaged(reason: Str) -> source.Mistake {
  file_mistake("the show is incomplete or damaged: {reason}")
}

// Returns none for any other comment.
fn entry(line: Line) -> Entry? {
  if not line.words.is_empty() { return :message }

  // A record mustn't pass for a plain comment because of capitals or no-break spaces.
  comment = unicode.words(line.comment).join(" ")
  lowered = comment.lower_ascii()
  if lowered.starts_with(made_for_label) {
    :made_for(parse_made_for(comment) else return :malformed(line.number))
  } else if lowered.starts_with(end_label) {
    :end_of_show(parse_end_of_show(comment) else return :malformed(line.number))
  } else {
    none
  }
}

fn parse_made_for(comment: Str) -> List<Hardware>? {
  var wiring = List<Hardware>()
  for summary in comment.trim_prefix(made_for_label).split(',') {
    [serial, order, bulbs] = summary.words().list() else return none
    wiring.push(Hardware {
      serial: try plan.parse_serial(serial),
      order: try Order.from_name(order),
      bulbs: try plan.parse_bulbs(bulbs),
    })
  }

  if comment == made_for(wiring) { wiring } else { none }
}

// The whole text has to be there, or a show that's cut off in its last word would pass.
fn parse_end_of_show(comment: Str) -> Int? {
  if comment == "{end_label} 1 message" { return 1 }
  digits = try comment.trim_prefix(end_label).words().first()
  count = try digits.parse_digits(10)
  if comment == end_of_show(count) { count } else { none }
}

// The rest of this file is only for the proofs.

spec fn has_no_records(entries: [Entry]) -> Bool {
  every entry in entries { entry is :message }
}

spec fn is_whole(entries: [Entry]) -> Bool {
  entries.size >= 2
    and entries[0] is :made_for(_)
    and (every at in 1..entries.size - 1 { entries[at] is :message })
    and entries[entries.size - 1] is :end_of_show(count)
    and count == entries.size - 2
}

// If a show with records passes, it's refused once it has lost any run of its lines, whether that's
// one message or its whole end.
pub proof fn losing_lines_is_noticed(whole: [Entry], left: [Entry], start: Int, end: Int) {
  require 0 <= start < end <= whole.size, left == whole[..start] + whole[end..]

  claim if check(whole) returns some(_) and left.size > 0 { check(left) fails }
}
