// Compares the discovered chain with the plan, and with the chain that a show was made for.

import ./chain { Fixture, is_wired_as, wiring_of }
import ./fixture { Hardware }
import ./plan { Plan, Planned }

// A discovered chain together with its plan. Cues can only be encoded for one of these.
pub type Rig { pub readonly plan: Plan, pub readonly fixtures: List<Fixture> }
  claim is_wired_as(@fixtures, @plan.wiring())

pub data Mismatch { message: Text }

pub fn verify(take plan: Plan, take found: List<Fixture>) -> Rig {
  claim if succeeds {
    result.plan.fixtures == (old plan).fixtures and result.fixtures == old found
  }

  // A chain that's wired as planned is never refused.
  claim succeeds == is_wired_as(old found, (old plan).wiring())

  // The mismatch that's named is the first.
  claim if fails Mismatch { message } {
    first_mismatch((old plan).wiring(), wiring_of(old found)) is some(at)
      and message == describe((old plan).fixtures, old found, at)
  }

  if first_mismatch(plan.wiring(), wiring_of(found)) is some(at) {
    fail Mismatch { message: describe(plan.fixtures, found, at) }
  }

  Rig { plan, fixtures: found }
}

// Refuses a show that was made for a chain with other wiring.
pub fn Rig.verify_show(self, made_for: [Hardware]) {
  claim succeeds == is_wired_as(@fixtures, made_for)

  // The mismatch that's named is the first.
  claim if fails Mismatch { message } {
    first_mismatch(made_for, wiring_of(@fixtures)) is some(at)
      and message == @describe_outdated(made_for, at)
  }

  if first_mismatch(made_for, wiring_of(@fixtures)) is some(at) {
    fail Mismatch { message: @describe_outdated(made_for, at) }
  }
}

// The position, counted from 0, that's nearest the controller of those where the two differ.
fn first_mismatch(expected: [Hardware], found: [Hardware]) -> Size? {
  claim if result is some(at) {
    at < max(expected.size, found.size) and not agree(expected, found, at)
  }

  claim every i in 0..(result else max(expected.size, found.size)) { agree(expected, found, i) }

  shared = min(expected.size, found.size)
  for at in 0..shared {
    if expected[at] != found[at] { return at }
  }

  if expected.size == found.size { none } else { shared }
}

spec fn agree(expected: [Hardware], found: [Hardware], at: Int) -> Bool {
  0 <= at < expected.size and at < found.size and expected[at] == found[at]
}

fn describe(planned: [Planned], found: [Fixture], at: Size) -> Text {
  difference = if at == found.size {
    "the plan has {label(planned[at])}, but the chain ends"
  } else if at == planned.size {
    "the plan ends, but the chain has {identify(planned, found[at].hardware)}"
  } else {
    contrast(planned, planned[at], found[at].hardware)
  }

  "{heading(planned, at)}: {difference}"
}

fn Rig.describe_outdated(self, made_for: [Hardware], at: Size) -> Text {
  recorded = if at == made_for.size { "a chain that ends there" } else { made_for[at].summary() }
  actual = if at == @fixtures.size {
    "ends"
  } else {
    "has {@plan.fixtures[at].name} ({@fixtures[at].hardware.summary()})"
  }

  difference = "the show was made for {recorded}, but the chain {actual}"
  "{heading(@plan.fixtures, at)}: {difference}, so encode it again"
}

fn heading(planned: [Planned], at: Size) -> Text {
  neighbor = if at == 0 { "the controller" } else { planned[at - 1].name }
  "mismatch at position {at + 1}, after {neighbor}"
}

fn contrast(planned: [Planned], expected: Planned, actual: Hardware) -> Text {
  Hardware { serial, order, bulbs } = expected.hardware
  if serial != actual.serial {
    "the plan has {label(expected)}, but the chain has {identify(planned, actual)}"
  } else if order != actual.order {
    "{expected.name} is planned as {order.name}, but its color order is {actual.order.name}"
  } else {
    "{expected.name} is planned with {bulbs.with_noun("bulb", "bulbs")}, but it has {actual.bulbs}"
  }
}

fn identify(planned: [Planned], actual: Hardware) -> Text {
  known = planned.first_where(fixture => fixture.hardware.serial == actual.serial)
  if known is some(fixture) {
    label(fixture)
  } else {
    "an unknown fixture ({actual.serial.hex(8)})"
  }
}

fn label(fixture: Planned) -> Text { "{fixture.name} ({fixture.hardware.serial.hex(8)})" }
