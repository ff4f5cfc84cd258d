# Reviews

## 2027-01-08, at f1fe52e
**No bug was found.**

### What was tried
All of it was on the built program.
- The 23 given cases, and 4,000 random sheets against fixtures written afresh from README.md. They had
  up to 512 fixtures, every order and mode, nested groups, accents, patterns, `dim` and CRLF. Each was
  refused when it should be, or else had the right frames, skips and preview, and a `--from … --to`
  run that arrived from random modes.
- The edges of percentages, `dim` on unset fixtures and after `mode` lines, and cue names that look
  like records, options or comments.
- Shows cut at every byte from either end, with each line lost, doubled, or previewed on a rewired
  chain. Files given in the wrong order, an empty and a doubled reply, and the preview on a terminal.
- Saving through links and pipes, onto an input by other names, and to a closed output or a bad path.
- 5,000 fixtures of 300 bulbs with 5,000 dimming cues: 1.1 s to encode, and 24 s to print 1.3 GB of
  preview. 50 fixtures of 65,535 bulbs, all dimmed 100 times: 1.9 s.

### For the owner to decide
README.md or NOTES.md names each of these, so they aren't counted as bugs. But each could hurt a user.
They use the plan and reply in example/.

1. **Should a jump back darken the fixtures that no cue has set yet?** With `cue a`, `set arch #ffb300`,
   `cue b`, `set honor #ff0000`, play the whole show and then `--only a`. The honor table stays red, and
   neither `encode` nor `preview` warns of it. So a rehearsed cue can look different from the real one.
2. **Should `dim` work on colors that were kept through a mode change?** The ticket says that it works
   in all modes alike, but this sheet is refused at line 7, so the toast can't dim any table:

       mode arch pixels
       cue a
       set all #404040
       set arch #ff0000 #00ff00
       mode arch solid
       cue toast
       dim all 40%

   This is the open question in NOTES.md.
3. **Should the records also catch changed or reordered messages?** Remove the last four bytes of the
   example show's `cue cake` frame, and it previews with exit code 0, with the cake still `#404040` and
   not rose. Swapping the first two frames passes too.
4. **Should `preview` say when a show has no records?** Copy just the example show's message lines, and
   swap table2 and table3 in the plan and the reply. The toast then lights table2 in `#ff00b3` and not
   table3 in gold, with exit code 0 and no word that the checks were left out.
5. **`encode plan reply cues > cues` loses the sheet.** The run is refused, but the shell has already
   emptied the file. The program can't prevent that, and `-o cues` is safe. Should README.md's
   examples, which use `-o`, also advise against `>`?

## 2027-01-08, again, at 66d939f
**No bug was found.** This review looked where the one above didn't, whose five questions still stand.

### What was tried
All of it was on the built program.
- 3,000 random shows that `encode` didn't write, with split and trailing skip counts and damaged bytes.
  Every row of `preview --hops`, and the line of each of 714 refusals, matched a model of the protocol.
- 1,500 chains with up to three rewirings each. `check`, `encode` and the preview of an older show
  named the first difference, and the show at `-o` was kept. What `list` printed worked as a plan.
- 6,000 runs with words swapped into or out of the four example files, and the plan, reply and sheet cut
  at every byte. None crashed. Shows that were wrapped, doubled or nested were refused.
- Cue names with emoji, Hebrew, invisible characters or a leading dash. UTF-16, Latin-1, other line
  endings, and mistyped, empty or repeated options.
- Eight saves at once to one file, 300 signals sent during or just after a run, and a save past a file
  size limit. The show was always whole. A show overwritten during its preview, slow non-blocking pipes
  and sockets, odd file names, and six kinds of terminal.
- 60,000 fixtures, groups nested 5,000 deep, 200,000 colors, 20,000 `mode` lines, and 5,000 `dim` lines
  in one cue: each under a second. A show of 735 MB took 3 s to encode, and 13 s and 7.5 GB of memory to
  preview.

### For the owner to decide
None of these is counted as a bug, since an owner could fairly accept each. They use the files in
example/, and the most harmful is first.

1. **Should `-o` refuse to replace a file that isn't a show?** It protects only the paths that this run
   reads. `encode plan reply blackout -o cues` replaces the party's sheet with a show, with exit code 0.
   So does `cat cues | partylights encode plan reply /dev/stdin -o cues`.
2. **Should a record in capitals count as damage?** Hex may be in capitals, but after `tr a-z A-Z` the
   records are plain comments. With table2 and table3 swapped, that show previews with exit code 0, and
   the toast lights table2 in `#ff00b3`. README.md's definition of a record allows this, though
   NOTES.md's "not with capitals" suggests a refusal. It's another way into question 4 above.
3. **Should a refusal stay out of an input, too?** `encode plan reply cues >> cues 2>&1` exits with 2,
   but appends its error to the sheet, which is then refused at line 31 until that's deleted. So
   NOTES.md's "after `>> cues` the file is unharmed" holds only if errors go elsewhere.
4. **Should a repeated option be refused?** `--only waltz --only cake` encodes just the cake, with exit
   code 0 and no word about the waltz.
5. **Should README.md say that drawn colors can be approximate?** On a 256-color terminal, blush and
   rose at 40% are drawn gray. With 16 colors, they're the same red, and `candle` at 40% is black. The
   hex beside them is right.

NOTES.md says that a record's "spaces may differ". Their kind and length may, but a space can't be left
out, as in `end of show:9 messages`, or added before a comma. The tests require the refusal of a missing
one, so it's the note that is loose.
