import ./plan as plans

const arch = Hardware { serial: 1, order: :grb, bulbs: 12 }
const left = Hardware { serial: 2, order: :rgb, bulbs: 4 }
const right = Hardware { serial: 3, order: :rgb, bulbs: 4 }
const stranger = Hardware { serial: 9, order: :rgb, bulbs: 4 }

// The fixtures report a mode that the plan doesn't have, which isn't a mismatch.
fn rig_of(found: List<Hardware>) -> Rig {
  planned = plans.parse("""
    fixture arch  00000001 grb 12 solid
    fixture left  00000002 rgb 4  solid
    fixture right 00000003 rgb 4  solid
    """)
  verify(planned, found.map(hardware => Fixture { hardware, mode: :pixels }))
}

fn verdict(found: List<Hardware>) -> Text {
  _ = rig_of(found) catch Mismatch(mismatch) { return mismatch.message.trim_prefix("mismatch at ") }
  "matches"
}

fn show_verdict(made_for: List<Hardware>) -> Text {
  rig_of([arch, left, right]).verify_show(made_for) catch Mismatch(mismatch) {
    return mismatch.message.trim_prefix("mismatch at ").trim_suffix(", so encode it again")
  }

  "matches"
}

test "a chain that's wired as planned matches" { expect verdict([arch, left, right]) == "matches" }

test "two fixtures of one make that are swapped are told apart" {
  expect verdict([arch, right, left])
    == "position 2, after arch: the plan has left (00000002), but the chain has right (00000003)"
}

test "a chain that's too short or too long is a mismatch" {
  expect verdict([])
    == "position 1, after the controller: the plan has arch (00000001), but the chain ends"
  expect verdict([arch, left])
    == "position 3, after left: the plan has right (00000003), but the chain ends"
  expect verdict([arch, left, right, stranger])
    == "position 4, after right: the plan ends, but the chain has an unknown fixture (00000009)"
}

test "only the first difference is named, before any in the chain's length" {
  expect verdict([arch, Hardware { ..left, order: :bgr }, stranger, stranger])
    == "position 2, after arch: left is planned as rgb, but its color order is bgr"
  expect verdict([Hardware { ..arch, bulbs: 11 }])
    == "position 1, after the controller: arch is planned with 12 bulbs, but it has 11"
}

test "a show has to be made for just these serial numbers, color orders and bulbs" {
  expect show_verdict([arch, left, right]) == "matches"
  expect show_verdict([arch, stranger])
    == "position 2, after arch: the show was made for 00000009 rgb 4, but the chain has left (00000002 rgb 4)"
  expect show_verdict([arch, left, Hardware { ..right, order: :bgr }])
    == "position 3, after left: the show was made for 00000003 bgr 4, but the chain has right (00000003 rgb 4)"
  expect show_verdict([Hardware { ..arch, bulbs: 11 }, right, left])
    == "position 1, after the controller: the show was made for 00000001 grb 11, but the chain has arch (00000001 grb 12)"
}

test "a show that was made for a shorter or a longer chain is a mismatch" {
  expect show_verdict([arch, left])
    == "position 3, after left: the show was made for a chain that ends there, but the chain has right (00000003 rgb 4)"
  expect show_verdict([arch, left, right, stranger])
    == "position 4, after right: the show was made for 00000009 rgb 4, but the chain ends"
}
