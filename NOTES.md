# Notes

## Open questions
- **Should `-o /dev/stdout >> log` be refused if the log isn't a show?** That name is a link to a regular
  file, but the show is printed to it and replaces nothing, just as without `-o`. For now it's allowed.

## Rules that must always hold
1. Every fixture shows exactly the colors that the cue gave it, whatever its color order and mode. A
   cue that a fixture's mode can't carry is refused, and never approximated.
2. A fixture that a cue leaves as it was is skipped, and skipping never hands one fixture's bytes to
   another. The first frame of `--from` can't know how a fixture was, so it skips only those that no
   cue has set so far.
3. A mode change affects only later frames. It changes no light, and no frame before it.
4. If the chain differs from the plan, the first mismatch is named, and no cue is written.
5. The preview shows what the fixtures would do with the bytes, and not what the cues meant.
6. A run that fails leaves no half-written show, and no run puts its output in one of its inputs.
7. A show that `encode` wrote passes the preview's checks on just the chains that are wired as the one
   it was made for. On any other, the first difference is named.
8. A show that `encode` wrote is refused if any message line is lost, or if it's cut off anywhere
   before the end of its last line's text.
9. A show's records are only comments. The whole show's messages for a sheet with a cue are byte for
   byte what they were before shows had records.
10. Whatever modes and lights the chain starts with, the two or three messages that `--from` begins
    with leave every fixture with just the mode and colors that playing the whole show from the top
    through that cue would.
11. On the way there, no fixture is given any colors but those.
12. Every later message is byte for byte the whole show's.
13. A `dim` line never makes any bulb's red, green or blue larger.
14. A `dim` line changes no fixture outside its target.
15. A sheet with no `dim` line gets the same show as before there was `dim`.
16. `-o` never replaces a file unless it's empty or begins as a show does.
17. No run whose command line is accepted adds anything to one of its inputs, not even an error.
18. `preview` never shows a message without either checking the show's records or warning that it has
    none, unless that warning would land in an input.

## Other rules
The owner has decided these eight:
- The protocol is this project's own, and the bytes travel as hex files.
- A fixture in an unplanned mode isn't a mismatch.
- A fixture keeps its colors through a mode change.
- Two fixtures can't share a serial number.
- A group can't hold `all`.
- Dimming kept colors that the mode can't carry is refused, even at `100%`, and `dim` borrows no mode.
- A jump skips the fixtures that no cue has set.
- Records don't cover edited or reordered messages.

The rest:
- A sheet with no `cue` line is refused, after any mismatch or mistake on a line. A cue with no `set`
  lines counts as a cue.
- A record is well formed if it's spelled as `encode` would write it, so not with capitals or extra
  zeros. A space between its words may be of any kind and length, but can't be added or left out. A
  count of one may read `1 message` or `1 messages`.
- A `made for:` record below the `end of show:` one is damage, even with no messages between them.
- A show that's cut off before the colon of `made for:`, or inside a character, is refused (exit code
  2) for what's left of it, such as having no messages or not being UTF-8.
- Names of fixtures, groups and colors are one word, and ignore case and how an accent was typed. A
  name is defined once, above its first use. A group may hold groups. Two cues may share a name.
- Spaces around `@12` are ignored, as around a name, and so are zeros before its number. It means a
  line even if a cue is called `@12`, or the number is huge. `@` alone, `@+12` and `@ 12` are names.
- `--only` with `--from` or `--to` is refused before any file is read, like any wrong argument, and so
  before a mismatch.
- Where several `set` lines of a cue name a fixture, the last wins, and the `dim` lines below it dim
  its colors. Only the colors that the cue ends with have to suit the mode, so any can be dimmed to 0%.
- Colors that don't suit the mode are refused even if they're already showing, so even after
  `dim … 100%`. The line that's named is the cue's last `set` for that fixture, or else its last `dim`.
- If the `set` that wins has more colors than the fixture has bulbs, it's refused, and not cut short.
- A `dim` line dims a fixture once, however many of a group's members hold it.
- A percentage may have zeros before it, as in `040%`, but no sign or point.
- What the lights show before the show is unknown, so a fixture's first color is always sent.
- A cue that changes nothing still gets a frame, which is just `01`.
- A damaged reply is a wrong input (exit code 2), and not a mismatch.
- If `encode` fails, an older show at `-o` is left as it was. If it's killed, a hidden file whose name
  ends in `.saving~` may stay beside it until the next save.
- The file at `-o` is looked at once, just before the save, so one that another program puts there
  during the save is replaced. Its record may follow a byte-order mark, but not a blank line.
- `-o` prints to `/dev/stdout`, `/dev/stderr`, `/dev/fd/1` and `/dev/fd/2` wherever the shell has sent
  them. Any other link is judged by the file that it leads to.
- An input that the output is redirected to is refused (exit code 2). After `>> cues` the file is
  unharmed, but `> cues` has the shell empty it before the program starts.
- A file that's piped in, as by `cat cues |`, or whose name can't be looked up, isn't known to be an
  input, so nothing keeps the output or an error from being redirected to it.
- The file at `-o` isn't an input, so `-o notes 2>> notes` adds the error to it.
- If standard error is closed or full, the warning is lost, and `preview` carries on.
- `preview` starts from the modes in the reply. It stops at the first message that's cut short or
  runs past the last fixture, after printing those before it.
- A terminal draws a fixture's first 24 bulbs, and `--hops` prints the first 9 bytes of each part.
- Files are UTF-8, and one with a control character other than a tab or a line ending is refused.
  So is one with an invisible mark that changes the direction of text.
- Any kind of space separates words, including a no-break space, so a name can't have one in it.
