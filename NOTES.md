# Notes

## Open questions
- **Which fixtures are these?** SPEC.md names no product and gives no bytes, so the protocol is this
  project's own. Fixtures that speak another one would need the byte layouts changed.
- **How do the bytes travel?** SPEC.md names no port or device, so the reply is read from a file and
  the messages are written to one, in hex. Sending them is another program's job.
- **Is a fixture in an unplanned mode a mismatch?** Taken as no: a mode is a setting and not wiring,
  and an earlier run of the show leaves modes changed. Every show opens by setting every mode.

## Rules that must always hold
1. Every fixture shows exactly the colors that the cue gave it, whatever its color order and mode. A
   cue that a fixture's mode can't carry is refused, and never approximated.
2. A fixture that a cue leaves as it was is skipped, and skipping never hands one fixture's bytes to
   another.
3. A mode change affects only later frames. It changes no light, and no frame before it.
4. If the chain differs from the plan, the first mismatch is named, and no cue is written.
5. The preview shows what the fixtures would do with the bytes, and not what the cues meant.
6. A run that fails leaves no half-written show, and never overwrites one of its own inputs.
