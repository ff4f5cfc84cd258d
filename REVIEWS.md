# Reviews

## 2027-01-08, at f1fe52e
**No bug was found.**

### What was tried
All of it was on the built program.
- The 23 given cases, and 4,000 random sheets against fixtures written afresh from README.md. They had
  up to 512 fixtures, every order and mode, nested groups, accents, patterns, `dim` and CRLF. Each was
  refused when it should be, or else had the right frames, skips and preview, and a `--from … --to`
  run that arrived from random modes.
- The edges of percentages, `dim` on unset fixtures and after `mode` lines, and cue names that look
  like records, options or comments.
- Shows cut at every byte from either end, with each line lost, doubled, or previewed on a rewired
  chain. Files given in the wrong order, an empty and a doubled reply, and the preview on a terminal.
- Saving through links and pipes, onto an input by other names, and to a closed output or a bad path.
- 5,000 fixtures of 300 bulbs with 5,000 dimming cues: 1.1 s to encode, and 24 s to print 1.3 GB of
  preview. 50 fixtures of 65,535 bulbs, all dimmed 100 times: 1.9 s.

### For the owner to decide
README.md or NOTES.md names each of these, so they aren't counted as bugs. But each could hurt a user.
They use the plan and reply in example/.

1. **Should a jump back darken the fixtures that no cue has set yet?** With `cue a`, `set arch #ffb300`,
   `cue b`, `set honor #ff0000`, play the whole show and then `--only a`. The honor table stays red, and
   neither `encode` nor `preview` warns of it. So a rehearsed cue can look different from the real one.
2. **Should `dim` work on colors that were kept through a mode change?** The ticket says that it works
   in all modes alike, but this sheet is refused at line 7, so the toast can't dim any table:

       mode arch pixels
       cue a
       set all #404040
       set arch #ff0000 #00ff00
       mode arch solid
       cue toast
       dim all 40%

   This is the open question in NOTES.md.
3. **Should the records also catch changed or reordered messages?** Remove the last four bytes of the
   example show's `cue cake` frame, and it previews with exit code 0, with the cake still `#404040` and
   not rose. Swapping the first two frames passes too.
4. **Should `preview` say when a show has no records?** Copy just the example show's message lines, and
   swap table2 and table3 in the plan and the reply. The toast then lights table2 in `#ff00b3` and not
   table3 in gold, with exit code 0 and no word that the checks were left out.
5. **`encode plan reply cues > cues` loses the sheet.** The run is refused, but the shell has already
   emptied the file. The program can't prevent that, and `-o cues` is safe. Should README.md's
   examples, which use `-o`, also advise against `>`?
