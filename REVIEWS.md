# Reviews

## 2027-01-07, after "Rename a character"
**No bug found.**

Tried, in the built program on a real terminal:
- **Renaming.** New names in lower case, over-long, wide, invisible, or like a heading or a tag. Merging two characters, a name that's still being typed, a split speech, exporting at the prompt, and windows down to 1 by 1.
- **Generated scripts.** 1,500 with a rename, checked against a separate model for words, types, undo and redo. 1,500 runs of 60 mixed keys, all undone and redone, with the export compared to `--print`. 400 long ones, checked for lost words, margins and what ends a page.
- **Files.** Two editors, a file changed or cut short while open, a link, CR LF, a missing folder, a hangup, and saving while a prompt or the scene list is open.
- **Size.** A rename takes about 14 ms on 160 pages and 90 ms on 1,600. A paste of 1.4 MB arrives whole.

### For the owner to decide
Each of these was seen, and follows the rules or is left open by them, but could hurt a writer. The worst is first, and " / " separates lines.

1. **After a rename to a name that isn't in capitals, cutting the character's first speech can undo all the others.** In `INT. A - DAY / MARA / Hi. / (a blank line) / INT. B - DAY / MARA / One. / (a blank line) / JON / Two. / MARA / Three.`, rename MARA to `Anna`, and cut the first scene. Only her first line was marked `[speaker]`, so `Anna / One.` becomes action, `Anna / Three.` becomes part of JON's speech, and the scene lists only JON. There's no message, and before the cut the screen showed `ANNA` throughout. Should a rename mark every such line?
2. **A rename goes by the guessed types, so it can reword speech and miss a speaker.** If MARA has spoken, then in `JON / It's me, / Mara / and I'm cold.` the third line is taken for a speaker's, and is renamed. A `MARA` with a blank line under it is action, and keeps the old name. The count is the only sign of either.
3. **A name that's being typed may be meant as speech** (the second open question in NOTES.md). Type `JON` under `MARA / Who did it?` and rename it to `TOM` at once. Every JON is renamed, and once the caret moves, MARA's speech ends in `TOM`. If you type a name after a blank line and press Ctrl-E at the prompt, that line becomes action, and it alone keeps the old name.
4. **Ctrl-E replaces any `play.pages.txt` without asking,** even one that the writer made, and there's no undo for that.
5. **A wrong guess changes the scene list without warning.** `COLD OPEN / int. bar / Rain.` has no scene, and COLD OPEN speaks. `MARA / Ext. 204 - later` begins a scene, and MARA doesn't speak. `McClane / Hi.` lists nobody, while `THE DOOR OPENS / She enters.` lists THE DOOR OPENS.
6. **If someone replaces the file after your last save, the screen still shows it as saved.** Your version goes to a copy on exit, but until then, or your next save, it's only in memory.
7. **A conflict's copy doesn't keep the script's permissions.** A script with mode 600 got a copy with 644, which other users can read.
