import ./plan as plans

const arch = Hardware { serial: 1, order: :grb, bulbs: 12 }
const left = Hardware { serial: 2, order: :rgb, bulbs: 4 }
const right = Hardware { serial: 3, order: :rgb, bulbs: 4 }
const stranger = Hardware { serial: 9, order: :rgb, bulbs: 4 }

// The fixtures report a mode that the plan doesn't have, which isn't a mismatch.
fn verdict(found: List<Hardware>) -> Text {
  planned = plans.parse("""
    fixture arch  00000001 grb 12 solid
    fixture left  00000002 rgb 4  solid
    fixture right 00000003 rgb 4  solid
    """)
  _ = verify(planned, found.map(hardware => Fixture { hardware, mode: :pixels })) catch mismatch {
    return mismatch.message.trim_prefix("mismatch at ")
  }

  "matches"
}

test "a chain that's wired as planned matches" { expect verdict([arch, left, right]) == "matches" }

test "two fixtures of one make that are swapped are told apart" {
  expect verdict([arch, right, left])
    == "position 2, after arch: the plan has left (00000002), but the chain has right (00000003)"
}

test "a chain that's too short or too long is a mismatch" {
  expect verdict([])
    == "position 1, after the controller: the plan has arch (00000001), but the chain ends"
  expect verdict([arch, left])
    == "position 3, after left: the plan has right (00000003), but the chain ends"
  expect verdict([arch, left, right, stranger])
    == "position 4, after right: the plan ends, but the chain has an unknown fixture (00000009)"
}

test "only the first difference is named, before any in the chain's length" {
  expect verdict([arch, Hardware { ..left, order: :bgr }, stranger, stranger])
    == "position 2, after arch: left is planned as rgb, but its color order is bgr"
  expect verdict([Hardware { ..arch, bulbs: 11 }])
    == "position 1, after the controller: arch is planned with 12 bulbs, but it has 11"
}
