// Finds the cues that the command line chooses.

import unicode
import ./cues { Cue, Step }
import ./source { file_mistake }

// A cue, and its place among the sheet's steps, counted from 0.
pub data Chosen { at: Size, name: Str, line: Int }

// With no first cue, the show starts at the top, and with no last cue it runs to the end.
pub data Span { first: Chosen?, last: Chosen? }

// How a cue is asked for. A line has no number if it's too large for any sheet to have.
type Query = named(key: Text) | on_line(number: Int?)

pub fn choose(steps: [Step], first: Text?, last: Text?) -> Span {
  from steps

  claim if succeeds {
    is_choice(steps, first, result.first) and is_choice(steps, last, result.last)
  }

  claim if succeeds and result.first is some(lower) and result.last is some(upper) {
    lower.at <= upper.at
  }

  // Cues that are in order, and each the only match, are never refused.
  claim every lower in 0..steps.size {
    every upper in lower..steps.size {
      if allows(steps, first, lower) and allows(steps, last, upper) { succeeds }
    }
  }

  start = if first is some(typed) { some(find(steps, typed)) } else { none }
  end = if last is some(typed) { some(find(steps, typed)) } else { none }
  if start is some(lower) and end is some(upper) and upper.at < lower.at {
    fail file_mistake("the --to cue, {upper.label()}, comes before the --from cue, {lower.label()}")
  }

  Span { first: start, last: end }
}

fn Chosen.label(self) -> Text { "'{@name}' (@{@line})" }

// Finds the one cue that has this name, or begins on this `@LINE`.
fn find(steps: [Step], typed: Str) -> Chosen {
  from steps

  claim if succeeds {
    is_only_match(steps, typed, result.at) and result.is_in(steps)
  }

  claim every at in 0..steps.size {
    if is_only_match(steps, typed, at) { succeeds }
  }

  spelling = unicode.words(typed).join(" ")
  query = parse_query(spelling)
  found = matching(steps, query)
  if found.size == 1 { return found[0] }
  if found.size > 1 {
    offers = found.map(cue => "@{cue.line}").join(" or ")
    fail file_mistake("the cue name '{spelling}' is ambiguous: use {offers}")
  }

  match query {
    :named(_) => fail file_mistake("there's no cue called '{spelling}'")
    :on_line(_) => fail file_mistake("no cue begins on line {spelling}")
  }
}

fn parse_query(spelling: Str) -> Query {
  if spelling.strip_prefix("@") is some(digits)
      and not digits.is_empty()
      and digits.bytes.all(byte => byte.is_digit()) {
    return :on_line(digits.parse_digits(10))
  }

  :named(unicode.name_key(spelling))
}

fn matching(steps: [Step], query: Query) -> List<Chosen> {
  from steps

  claim every chosen in result { chosen.is_in(steps) and query.matches_step(steps[chosen.at]) }
  claim every i in 1..result.size { result[i - 1].at < result[i].at }
  claim every at, step in steps {
    if query.matches_step(step) { result.any(chosen => chosen.at == at) }
  }

  var found = List<Chosen>()
  for at, step in steps {
    if step is :cue(cue) and query.matches(cue) {
      found.push(Chosen { at, name: cue.name, line: cue.line })
    }
  }

  found
}

fn Query.matches(self, cue: Cue) -> Bool {
  match self {
    :named(key) => key == unicode.name_key(cue.name)
    :on_line(number) => number == cue.line
  }
}

// The rest of this file is only for the proofs.

// Whether this is the cue that an option asks for, or none if the option wasn't given.
spec fn is_choice(steps: [Step], option: Text?, chosen: Chosen?) -> Bool {
  typed = option else return chosen is none
  chosen is some(cue) and cue.is_in(steps) and is_only_match(steps, typed, cue.at)
}

spec fn allows(steps: [Step], option: Text?, at: Int) -> Bool {
  if option is some(typed) { is_only_match(steps, typed, at) }
}

spec fn is_only_match(steps: [Step], typed: Str, only: Int) -> Bool {
  query = parse_query(unicode.words(typed).join(" "))
  every at, step in steps { query.matches_step(step) == (at == only) }
}

spec fn Query.matches_step(self, step: Step) -> Bool { step is :cue(cue) and @matches(cue) }

pub spec fn Chosen.is_in(self, steps: [Step]) -> Bool {
  steps.get(@at) is some(:cue(cue)) and cue.name == @name and cue.line == @line
}
