# Notes

## Open questions
- **Which fixtures are these?** SPEC.md names no product and gives no bytes, so the protocol is this
  project's own. Fixtures that speak another one would need the byte layouts changed.
- **How do the bytes travel?** SPEC.md names no port or device, so the reply is read from a file and
  the messages are written to one, in hex. Sending them is another program's job.
- **Is a fixture in an unplanned mode a mismatch?** Taken as no: a mode is a setting and not wiring,
  and an earlier run of the show leaves modes changed. Every show opens by setting every mode.
- **Does a fixture keep its colors when its mode changes?** Taken as yes, so a later cue that gives
  it the same colors skips it. If real ones go dark, the next cue would have to send them again.
- **Should a show record its chain and its length?** It's only the messages. So a show that was made
  before the chain and the plan were both rearranged, or whose end was lost in copying, previews
  without complaint if its bytes fit. A first and a last line could let `preview` refuse those.
- **Is a sheet with no cues a mistake?** Taken as no: it gives a show that only sets the modes, and
  that replaces an older one at `-o`. An empty show previews as nothing. Both could be refused.
- **Can two fixtures have one serial number?** Taken as no, since swapping them would go unnoticed.
  `list` prints such a chain, but no plan can match it. They could be told apart by position alone.
- **May a group hold `all`?** Today only a cue sheet knows that name, so `group todos all` is
  refused. It could mean every fixture in the plan, or just those above that line.

## Rules that must always hold
1. Every fixture shows exactly the colors that the cue gave it, whatever its color order and mode. A
   cue that a fixture's mode can't carry is refused, and never approximated.
2. A fixture that a cue leaves as it was is skipped, and skipping never hands one fixture's bytes to
   another.
3. A mode change affects only later frames. It changes no light, and no frame before it.
4. If the chain differs from the plan, the first mismatch is named, and no cue is written.
5. The preview shows what the fixtures would do with the bytes, and not what the cues meant.
6. A run that fails leaves no half-written show, and no run puts its output in one of its inputs.

## Other rules
- Names of fixtures, groups and colors are one word, and ignore case and how an accent was typed. A
  name is defined once, above its first use. A group may hold groups. Two cues may share a name.
- Where several lines of a cue name a fixture, the last wins, and only it has to suit the fixture.
- A pattern with more colors than the fixture has bulbs is refused, and not cut short.
- What the lights show before the show is unknown, so a fixture's first color is always sent.
- A cue that changes nothing still gets a frame, which is just `01`.
- A damaged reply is a wrong input (exit code 2), and not a mismatch.
- If `encode` fails, an older show at `-o` is left as it was. If it's killed, a hidden file whose name
  ends in `.saving~` may stay beside it until the next save.
- An input that the output is redirected to is refused (exit code 2). After `>> cues` the file is
  unharmed, but `> cues` has the shell empty it before the program starts.
- `preview` starts from the modes in the reply. It stops at the first message that's cut short or
  runs past the last fixture, after printing those before it.
- A terminal draws a fixture's first 24 bulbs, and `--hops` prints the first 9 bytes of each part.
- Files are UTF-8, and one with a control character other than a tab or a line ending is refused.
  So is one with an invisible mark that changes the direction of text.
- Any kind of space separates words, including a no-break space, so a name can't have one in it.
