// How a message's body is shared out along the chain. This module doesn't know what the bytes mean.
//
// Each fixture looks at the first byte that reaches it:
//   0          The next bytes are mine. I remove them and the 0, and forward the rest.
//   1 to 255   A skip count. I take nothing, and lower it by one. At zero, I remove it.
// A fixture that gets an empty body takes nothing, so a body needn't end with a skip count.

const take_marker: u8 = 0
const longest_skip: u8 = 255

// The bytes for one fixture, or none if it's skipped.
pub type Portion = List<u8>?

// The body as it leaves a fixture: a skip count that's partly used up, unless that's 0, and then
// `rest`. Keeping the two apart saves copying the body at each hop.
pub data Forwarded { skip: u8, rest: [u8] }

pub data Hop { taken: Portion, forwarded: Forwarded }

pub type Fault =
  | cut_short(position: Int, needed: Int, found: Int)  // The position counts from 0.
  | left_over                                          // The last fixture forwarded something.

// The rule at the top of this file: whether the fixtures from `at` on, which take `sizes` bytes
// each, get exactly `portions` from `body` and leave nothing over.
pub spec fn delivers(body: [u8], sizes: [Size], portions: [Portion], at: Int) -> Bool {
  decreases sizes.size - at

  if at < 0 or sizes.size != portions.size { return false }
  if at >= sizes.size { return body.size == 0 }
  if body.size > 0 and body[0] == 0 {
    end = 1 + sizes[at]
    return end <= body.size
      and portions[at] is some(bytes)
      and bytes == body[1..end]
      and delivers(body[end..], sizes, portions, at + 1)
  }

  portions[at] is none and delivers(after_skip(body), sizes, portions, at + 1)
}

spec fn after_skip(body: [u8]) -> [u8] {
  if body.size == 0 {
    []
  } else if body[0] <= 1 {
    body[1..]
  } else {
    [u8.wrap(body[0] - 1)] + body[1..]
  }
}

// Whether these are the hops that `body` makes under that rule, with nothing left over.
pub spec fn travels(body: [u8], sizes: [Size], hops: [Hop]) -> Bool {
  hops.size == sizes.size
    and reaching(body, hops, hops.size).size == 0
    and every at in 0..hops.size { is_hop(reaching(body, hops, at), sizes[at], hops[at]) }
}

// Each fixture gets what the one before it forwards.
spec fn reaching(body: [u8], hops: [Hop], at: Int) -> [u8] {
  if 0 < at <= hops.size { whole(hops[at - 1].forwarded) } else { body }
}

spec fn is_hop(arriving: [u8], size: Int, hop: Hop) -> Bool {
  if hop.taken is some(bytes) {
    bytes.size == size and arriving == [0] + bytes + whole(hop.forwarded)
  } else {
    (arriving.size == 0 or arriving[0] != 0) and whole(hop.forwarded) == after_skip(arriving)
  }
}

// Whether each portion has the size that its fixture takes.
pub spec fn fit(portions: [Portion], sizes: [Size]) -> Bool {
  portions.size == sizes.size and every i in 0..sizes.size {
    if portions[i] is some(bytes) { bytes.size == sizes[i] }
  }
}

// Builds the body that gives each fixture its portion.
pub fn pack(portions: [Portion]) -> List<u8> {
  claim result == packed(portions, 0, 0)

  var body = List<u8>(), skipped = 0
  for at, portion in portions {
    // A run of skips is only written once a portion follows it, so it's still owed here.
    invariant body + packed(portions, at, skipped) == packed(portions, 0, 0)

    if portion is some(bytes) {
      add_skips(edit body, skipped)
      body.push(take_marker)
      body.extend(bytes)
      skipped = 0
    } else {
      skipped += 1
    }
  }

  body
}

fn add_skips(edit body: List<u8>, count: Size) {
  claim body == old body + skip_counts(count)

  var left = count
  while left > 0 {
    run = min(left, Int(longest_skip))
    body.push(u8(run))
    left -= run
  }
}

// Passes a body down a chain whose fixtures take `sizes` bytes each, one hop at a time.
pub fn unpack(body: [u8], sizes: [Size]) -> List<Hop> {
  claim if succeeds { result.size == sizes.size }
  claim if succeeds {
    every i in 0..sizes.size {
      if result[i].taken is some(bytes) { bytes.size == sizes[i] }
    }
  }

  claim if succeeds { travels(body, sizes, result) }

  // Whenever the rule delivers some portions, those are the ones that are found.
  claim every portions: [Portion] {
    if delivers(body, sizes, portions, 0) {
      succeeds and every i in 0..sizes.size { result[i].taken == portions[i] }
    }
  }

  var hops = List<Hop>(), arriving = Forwarded { skip: 0, rest: body }
  hops.reserve(sizes.size)
  for at, size in sizes {
    invariant hops.size == at
    invariant whole(arriving) == reaching(body, hops, at)
    invariant every portions: [Portion] {
      if delivers(body, sizes, portions, 0) {
        delivers(whole(arriving), sizes, portions, at)
          and every i in 0..at { hops[i].taken == portions[i] }
      }
    }

    hop = arriving.hop(size)
      else fail Fault.cut_short(position: at, needed: size, found: arriving.rest.size - 1)
    arriving = hop.forwarded
    hops.push(hop)
  }

  if arriving.size() > 0 { fail Fault.left_over }
  hops
}

// What a fixture that takes `size` bytes does with this body, or none if its portion is cut short.
fn Forwarded.hop(self, size: Size) -> Hop? {
  claim if result is some(hop) { is_hop(whole(self), size, hop) }

  if @skip > 0 { return skipping(@skip, @rest) }
  first = @rest.first() else return Hop { taken: none, forwarded: self }
  if first != take_marker { return skipping(first, @rest[1..]) }
  if size >= @rest.size { return none }
  Hop { taken: copy @rest[1..1 + size], forwarded: Forwarded { skip: 0, rest: @rest[1 + size..] } }
}

fn skipping(count: u8, rest: [u8]) -> Hop {
  require count > 0

  Hop { taken: none, forwarded: Forwarded { skip: count - 1, rest } }
}

pub fn Forwarded.size(self) -> Int {
  claim result == whole(self).size

  @rest.size + if @skip > 0 { 1 } else { 0 }
}

// The body's first `count` bytes, or all of them if it's shorter.
pub fn Forwarded.first_bytes(self, count: Size) -> List<u8> {
  claim result == whole(self)[..min(count, whole(self).size)]

  var bytes = List<u8>()
  if @skip > 0 { bytes.push(@skip) }
  bytes.extend(@rest.first_items(count))
  bytes.truncate(count)
  bytes
}

// The rest of this file is only for the proofs.

spec fn whole(body: Forwarded) -> [u8] {
  if body.skip > 0 { [body.skip] + body.rest } else { body.rest }
}

spec fn skip_counts(count: Int) -> [u8] {
  if count <= 0 {
    []
  } else if count <= 255 {
    [u8.wrap(count)]
  } else {
    [255] + skip_counts(count - 255)
  }
}

// The body for the portions from `at` on, when the `skipped` fixtures before them get nothing.
pub spec fn packed(portions: [Portion], at: Int, skipped: Int) -> [u8] {
  decreases portions.size - at

  if at < 0 or at >= portions.size { return [] }
  bytes = portions[at] else return packed(portions, at + 1, skipped + 1)
  skip_counts(skipped) + [0] + bytes + packed(portions, at + 1, 0)
}

// Each fixture gets exactly the portion that was packed for it, and nothing is left over.
pub proof fn packing_delivers(portions: [Portion], sizes: [Size]) {
  require fit(portions, sizes)

  claim delivers(packed(portions, 0, 0), sizes, portions, 0)

  rest_delivers(portions, sizes, 0, 0)
}

proof fn rest_delivers(portions: [Portion], sizes: [Size], at: Int, skipped: Int) {
  require fit(portions, sizes), 0 <= skipped <= at <= sizes.size
  require every i in at - skipped..at { portions[i] is none }
  decreases sizes.size - at

  claim delivers(packed(portions, at, skipped), sizes, portions, at - skipped)

  if at == sizes.size {
    silence_delivers(portions, sizes, at - skipped)
  } else if portions[at] is some(bytes) {
    rest_delivers(portions, sizes, at + 1, 0)
    skips_deliver(portions, sizes, at, skipped, [0] + bytes + packed(portions, at + 1, 0))
  } else {
    rest_delivers(portions, sizes, at + 1, skipped + 1)
  }
}

proof fn silence_delivers(portions: [Portion], sizes: [Size], at: Int) {
  require portions.size == sizes.size, 0 <= at <= sizes.size
  require every i in at..sizes.size { portions[i] is none }
  decreases sizes.size - at

  claim delivers([], sizes, portions, at)

  if at < sizes.size { silence_delivers(portions, sizes, at + 1) }
}

proof fn skips_deliver(portions: [Portion], sizes: [Size], at: Int, count: Int, rest: [u8]) {
  require 0 <= count <= at <= sizes.size, delivers(rest, sizes, portions, at)
  require portions.size == sizes.size, every i in at - count..at { portions[i] is none }
  decreases count

  claim delivers(skip_counts(count) + rest, sizes, portions, at - count)

  if count > 255 {
    skips_deliver(portions, sizes, at, count - 255, rest)
    skips_deliver(portions, sizes, at - count + 255, 255, skip_counts(count - 255) + rest)
  } else if count > 0 {
    skips_deliver(portions, sizes, at, count - 1, rest)
  }
}
