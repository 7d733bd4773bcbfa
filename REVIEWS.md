# Reviews
Nothing below is still open. The first review's items 1 and 7 are mended, as are the second's two bugs and its item 1. The owner accepts the rest as the program behaves.

## 2027-01-07, after "Rename a character"
**No bug found.**

Tried, in the built program on a real terminal:
- **Renaming.** New names in lower case, over-long, wide, invisible, or like a heading or a tag. Merging two characters, a name that's still being typed, a split speech, exporting at the prompt, and windows down to 1 by 1.
- **Generated scripts.** 1,500 with a rename, checked against a separate model for words, types, undo and redo. 1,500 runs of 60 mixed keys, all undone and redone, with the export compared to `--print`. 400 long ones, checked for lost words, margins and what ends a page.
- **Files.** Two editors, a file changed or cut short while open, a link, CR LF, a missing folder, a hangup, and saving while a prompt or the scene list is open.
- **Size.** A rename takes about 14 ms on 160 pages and 90 ms on 1,600. A paste of 1.4 MB arrives whole.

### For the owner to decide
Each of these was seen, and follows the rules or is left open by them, but could hurt a writer. The worst is first, and " / " separates lines.

1. **After a rename to a name that isn't in capitals, cutting the character's first speech can undo all the others.** In `INT. A - DAY / MARA / Hi. / (a blank line) / INT. B - DAY / MARA / One. / (a blank line) / JON / Two. / MARA / Three.`, rename MARA to `Anna`, and cut the first scene. Only her first line was marked `[speaker]`, so `Anna / One.` becomes action, `Anna / Three.` becomes part of JON's speech, and the scene lists only JON. There's no message, and before the cut the screen showed `ANNA` throughout. Should a rename mark every such line?
2. **A rename goes by the guessed types, so it can reword speech and miss a speaker.** If MARA has spoken, then in `JON / It's me, / Mara / and I'm cold.` the third line is taken for a speaker's, and is renamed. A `MARA` with a blank line under it is action, and keeps the old name. The count is the only sign of either.
3. **A name that's being typed may be meant as speech** (the second open question in NOTES.md). Type `JON` under `MARA / Who did it?` and rename it to `TOM` at once. Every JON is renamed, and once the caret moves, MARA's speech ends in `TOM`. If you type a name after a blank line and press Ctrl-E at the prompt, that line becomes action, and it alone keeps the old name.
4. **Ctrl-E replaces any `play.pages.txt` without asking,** even one that the writer made, and there's no undo for that.
5. **A wrong guess changes the scene list without warning.** `COLD OPEN / int. bar / Rain.` has no scene, and COLD OPEN speaks. `MARA / Ext. 204 - later` begins a scene, and MARA doesn't speak. `McClane / Hi.` lists nobody, while `THE DOOR OPENS / She enters.` lists THE DOOR OPENS.
6. **If someone replaces the file after your last save, the screen still shows it as saved.** Your version goes to a copy on exit, but until then, or your next save, it's only in memory.
7. **A conflict's copy doesn't keep the script's permissions.** A script with mode 600 got a copy with 644, which other users can read.

## 2027-01-07, a second look
**Two bugs found,** both with uncommon input. Here too, " / " separates lines.

Tried, in the built program on a real terminal, where the last review didn't look:
- **Suggestions and keys.** Odd names and locations, keys sent in one burst, every kind of edit with the scene list open, and a scene with 80 speakers. 600 runs of 120 keys, heavy on Tab and on accents, were undone back to the start.
- **Moves and the screen.** 580 generated scripts had scenes moved, and kept their lines, types and speakers. In 200 more, every row on the screen matched the print.
- **Files and signals.** 20 odd file names, scripts in other folders, hard links, a removed working folder, a file size limit, signals, a stalled terminal, and saving during steady typing.
- **Text and size.** Invisible characters, joined files, and pastes that are slow, unmarked or not UTF-8. On 1,200 pages, a suggestion, the scene list and a move each take under 0.1 s.

### Bugs
1. **A suggested speaker becomes a scene heading if the name opens with INT or EXT.**
   - Input: in a new script, type `INT. BAR - DAY` and Enter, press Alt-3, and type `INT. VOICE / Run. / MARA / Why?` and Enter. The editor offers `INT. VOICE` as the next speaker. Press Tab and Enter, and type `Because.`
   - Right answer: the accepted line is saved as `[speaker] INT. VOICE`, `Because.` is speech, and there's one scene. NOTES.md says "An accepted name that wouldn't be recognized is marked as a speaker", and `007` is marked that way.
   - What it did: the line is saved unmarked and is a heading, `Because.` is action, and the scene list gains `2. INT. VOICE`, in which nobody speaks. The same happens after renaming a character to `EXT. SPEAKER`.
2. **When two scripts that have byte order marks are joined, the second's first heading is taken for a speaker.** Some Windows editors save that mark, and it's invisible.
   - Input: `a.txt` is `INT. A - DAY / MARA / Hi.` and a blank line, and `b.txt` is `INT. B - DAY / JON / Yo.` Each begins with the bytes EF BB BF. Run `cat a.txt b.txt > ab.txt` and `tmp/main ab.txt --print scenes`.
   - Right answer: MARA speaks in scene A, and JON in scene B, as each file gives by itself. Rule 6 says that the list has every scene, with everyone who speaks in it and nobody else.
   - What it did: it lists one scene, whose speakers are `MARA, INT. B - DAY`. Scene B and JON are missing, with no warning. The pages set the heading as a name, and `JON / Yo.` as its speech.

### For the owner to decide
Each of these was seen, and looks deliberate or is left open by the rules, but could hurt a writer. The worst is first.

1. **A name directly under a direction is never a speaker,** even in capitals and after it has spoken. In `MARA / Bye. / (exits) / JON / Wait.`, MARA says "JON" and "Wait.", and JON isn't listed. In `JON / Well? / MARA / (nods) / JON / Good.`, MARA is listed though she only nods. A blank line before the name avoids it. A test asks for this, but NOTES.md's rule for speakers has no such exception, and README.md doesn't warn of it. Should the program change, or those two?
2. **A paste that the terminal doesn't mark as one is run as keys.** Its tabs accept suggestions, so once MARA has spoken, a `JON` that's indented by tabs arrives as `MARAJON`. It's also slow: 25 pages took 10 s, and 121 pages took 219 s. Most terminals do mark pastes, and those are fine.
3. **A speech can break after a title or short form that the editor doesn't know.** With 49 lines of `Rain.`, a blank line and `MARA / Go home now. Ask for Fr. Brown when you get there, and tell them that nobody is coming for us tonight or tomorrow.`, page 1 ends at `Ask for Fr.` So it does with `Mme.`, `Pres.`, `Rep.`, `Jan. 5` and a lower-case `no. 5`. NOTES.md says "a common title" without listing them, and README.md doesn't give this limit.
4. **The message about a conflict lasts only until the next key.** During steady typing it showed for about a tenth of a second. Until you quit, the only sign that your work now goes to a copy is the file's name in the status bar.
5. **Two more wrong guesses give no warning.** A numbered heading with a line under it, as in `12 INT. B - DAY / Rain.`, is a speaker. A line that holds only a zero-width space looks blank but doesn't end a speech, so the action after it is spoken.
6. **Saving parts a script from its hard links.** The file's other name silently keeps the old draft.
