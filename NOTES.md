# Notes

## Rules that must always hold
1. Every fixture shows exactly the colors that the cue gave it, whatever its color order and mode. A
   cue that a fixture's mode can't carry is refused, and never approximated.
2. A fixture that a cue leaves as it was is skipped, and skipping never hands one fixture's bytes to
   another. The first frame of `--from` can't know how a fixture was, so it skips only those that no
   cue has set so far.
3. A mode change affects only later frames. It changes no light, and no frame before it.
4. A `dim` line never makes any bulb's red, green or blue larger, and changes no fixture outside its
   target.
5. Whatever modes and lights the chain starts with, the two or three messages that `--from` begins
   with leave every fixture with just the mode and colors that playing the whole show from the top
   through that cue would. On the way, no fixture is given any other colors, and every later message
   is byte for byte the whole show's.
6. If the chain differs from the plan, the first mismatch is named, and no cue is written.
7. The preview shows what the fixtures would do with the bytes, and not what the cues meant.
8. A show's records are only comments. `preview` never shows a message without either checking them or
   warning that there are none, unless that warning would land in an input.
9. A show that `encode` wrote passes those checks on just the chains that are wired as the one it was
   made for, and on any other the first difference is named. It's refused if any message line is lost,
   or if it's cut off anywhere before the end of its last line's text.
10. The user's files are kept safe. A run that fails leaves no half-written show, and `-o` never
    replaces a file unless it's empty or begins as a show does. No run puts its output in one of its
    inputs, nor even an error or a warning once its command line is accepted.

## Other rules
### Words and names
- Files are UTF-8, and one with a control character other than a tab or a line ending is refused.
  So is one with an invisible mark that changes the direction of text.
- Any kind of space separates words, including a no-break space, so a name can't have one in it.
- Names of fixtures, groups and colors are one word, and ignore case and how an accent was typed. A
  name is defined once, above its first use.

### The plan and the reply
- Two fixtures can't share a serial number.
- A group may hold groups, but not `all`.
- A fixture in an unplanned mode isn't a mismatch.
- A damaged reply is a wrong input (exit code 2), and not a mismatch.

### Cues
- A cue with no `set` lines counts as a cue, and one that changes nothing still gets a frame, which is
  just `01`. A sheet's lack of cues is reported after any mismatch or mistake on a line.
- What the lights show before the show is unknown, so a fixture's first color is always sent.
- Only the colors that a cue ends with have to suit the mode, so any can be dimmed to 0%. Those that
  don't are refused even if they're already showing, so even after `dim … 100%`, and `dim` borrows no
  mode. The line that's named is the cue's last `set` for that fixture, or else its last `dim`.
- A `dim` line dims a fixture once, however many of a group's members hold it.
- A percentage may have zeros before it, as in `040%`, but no sign or point.

### Choosing cues
- Spaces around `@12` are ignored, as around a name, and so are zeros before its number. It means a
  line even if a cue is called `@12`, or the number is huge. `@` alone, `@+12` and `@ 12` are names.
- `--only` with `--from` or `--to` is refused before any file is read, like any wrong argument, and so
  before a mismatch.

### Records
- A record is well formed if it's spelled as `encode` would write it, so not with extra zeros. A space
  between its words may be of any kind and length, but can't be added or left out. A count of one may
  read `1 message` or `1 messages`.
- A `made for:` record below the `end of show:` one is damage, even with no messages between them.
- A show that's cut off before the colon of `made for:`, or inside a character, is refused (exit code
  2) for what's left of it, such as having no messages or not being UTF-8.

### The preview
- `preview` stops at the first message that's cut short or runs past the last fixture, after printing
  those before it.
- A terminal draws a fixture's first 24 bulbs, and `--hops` prints the first 9 bytes of each part.
- If standard error is closed or full, the warning of no records is lost, and `preview` carries on.

### Saving and redirecting
- If `encode` fails, an older show at `-o` is left as it was. If it's killed, a hidden file whose name
  ends in `.saving~` may stay beside it until the next save.
- The file at `-o` is looked at once, just before the save, so one that another program puts there
  during the save is replaced. Its record may follow a byte-order mark, but not a blank line.
- `-o` prints to `/dev/stdout`, `/dev/stderr`, `/dev/fd/1` and `/dev/fd/2` wherever the shell has sent
  them. So `-o /dev/stdout >> log` is allowed even if the log isn't a show, since it replaces nothing.
  Any other link is judged by the file that it leads to.
- An input that the output is redirected to is refused with exit code 2, and after `>> cues` it's
  unharmed.
- A file that's piped in, as by `cat cues |`, or whose name can't be looked up, isn't known to be an
  input, so nothing keeps the output or an error from being redirected to it.
- The file at `-o` isn't an input, so `-o notes 2>> notes` adds the error to it.
