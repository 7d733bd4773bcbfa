# Notes

## Rules that must always hold
1. No page ends on a scene heading or a speaker's name.
2. A speech that's split across pages breaks between sentences where it can, and the next page repeats the name, marked as continued.
3. A line type that I chose by hand is never overruled, whatever I type around it, and even after I close the file.
4. The printed script has every word that I wrote, once and in order, and nothing runs off the page.
5. The page breaks that I see are the ones that get printed.
6. The scene list has every scene, with everyone who speaks in it and nobody else.
7. I never lose what I typed, and the editor never overwrites somebody else's changes to the script.
8. Moving a scene changes only the order: no line is lost, added, reworded or given another type, and each scene keeps its speakers.
9. Cutting and pasting never changes text outside the selection, or its chosen type.
10. One undo puts back exactly what I had, with the choices and the caret, and one redo makes the change again. Each cut, paste, removal, replacement, move or rename is one such step.
11. A rename changes no words but that character's name on speakers' lines.
12. A name that Tab or a rename writes is never read as a heading, and never needs that character's earlier speeches to be a speaker's.
13. Nobody can read a copy who couldn't read the script.
14. Scripts that are joined at a line's end give the same pages and scenes whether or not each began with a byte order mark.

## Other rules
README.md has the keys, and the rules for recognizing headings, names and the ends of sentences.

Types
- While a name is being typed, it's laid out as a speaker before it has any speech. If the caret moves away or the script is exported first, it becomes action, or speech if it's directly under dialogue, and the page breaks follow.
- In dialogue, a line that's all in parentheses is a direction, and any other line that isn't a heading or a speaker is speech. Everything else is action.
- Transitions aren't a type, so `CUT TO:` is action, or speech if it's directly under dialogue.
- A hand-chosen speech with no name over it is nobody's. It adds no one to the scene list, and goes on overleaf under a bare `(CONT'D)`.
- Both halves of a split line keep its chosen type. A blank line's choice goes when the line does.
- An edit that would leave text with two different choices in one line is refused, and the script, selection and clipboard stay as they were. Only the outcome counts, so Enter can replace a selection that Delete can't remove.
- After a scene's move or a rename, working from the top, a line of text that would be recognized differently gets its old type as a choice. No other line gets one, apart from those that a rename rewords.

Pages
- A page is 60 columns by 54 rows, under its number and a blank line. A form feed separates printed pages.
- Headings and names are shown in capitals. Spaces before a line are ignored, a tab or a form feed is shown as a space, and other control characters as `?`.
- A blank row is added between blocks where the writer left none. Blank lines at the top or bottom of a page aren't printed.
- A page that can only stop at a heading or a name closes with `(CONTINUED)`. That happens when the script stops on one, or when a whole page holds nothing else, as in an outline or above a page's worth of blank lines.
- If a speech's first sentence doesn't fit, the speech moves to the next page. A direction stays with the words after it, unless the page has nowhere else to stop but a heading or a name. Action breaks between sentences too, with no marks.
- A repeated name that's too long for one row is cut short. The screen leaves out the last page's `(CONTINUED)`.

Suggestions and scenes
- The likeliest speakers are the others in this scene's conversation, latest first, then known speakers whom its action names, then the rest. Whoever spoke last comes at the end, or after some action, before those who aren't in the scene.
- A location is what's between a heading's opener and its last dash. The latest is offered first. A heading with no opener gets no completions.
- Suggestions appear only while typing at the end of a line, and only Tab accepts one. That writes the whole line in capitals, so `McC` becomes `MCCLANE`. An accepted name is marked as a speaker only if rule 12 needs it.
- No name is suggested directly under a name or a direction, unless the line is chosen as a speaker's.
- The scene list ignores case and extensions. A name with only a direction doesn't speak. Speech before the first heading is listed under "Before the first scene".
- While the scene list is open, the keys that save, export and quit work, Shift-Up and Shift-Down move a scene, and the others that edit do nothing.
- Moving a scene swaps it with its neighbor, from its heading up to the next, blank lines included. The caret goes to the start of its heading. Whatever precedes the first heading stays first.

Selecting, cutting and pasting
- For Ctrl-Left and Ctrl-Right, a word is a run of non-spaces. With no word to go to, they go to the script's start or end.
- Page marks are never selected. A selected line end is shown as one highlighted space. Nothing is suggested while there's a selection.
- Typing, Enter or a paste replaces the selection, and Backspace or Delete removes it. Ctrl-O, Tab, Shift-Tab or any other key that moves or edits drops it, and then acts at the caret. Copying, saving, exporting, and a search that's canceled or finds nothing all keep it.
- The spaces around a line's words aren't part of its text. So a line brings its choice along once all its words are selected, and loses it if a removal across lines leaves only spaces.
- A removal within one line keeps that line's choice. Across lines, a line with no text left loses its choice, and what remains is joined.
- A line whose text was all selected brings its choice along, and joins any text where it lands as two lines do. Part of a line, or a paste from the terminal, is plain text.
- A whole line with no choice that's pasted on a blank line with one takes that choice, as typed text would. A line of text that brings its own choice keeps its own.
- With nothing to cut, copy or paste, there's only a message. That goes for an empty paste from the terminal too.
- The clipboard is the editor's own, and lasts until I quit.
- A word that's typed over a selection is undone whole, with the replacement. An undo selects nothing.

Finding
- A search selects the first match that starts at or after the caret, going round to the top. A match lies within one line as it was typed, so tags and page marks never match.
- Case is ignored letter by letter, so `ß` doesn't match `SS`. A match never parts a letter from its accent.
- The prompt starts empty. Typing, Backspace and both kinds of paste edit its text, the keys that save, export and quit work, and the others do nothing. A paste's line breaks become spaces there, and any at its end are dropped.
- Ctrl-G repeats the last search that was entered, even if it found nothing.

Renaming
- The new name goes on all of the character's speaker lines, whatever their case. It's saved as it was typed, and can't have a parenthesis in it. If another character has it already, the two become one.
- A blank line isn't a speaker's line, whatever its choice. Where Ctrl-R only shows a message, the selection stays.
- The prompt cuts the old name short if the row has no room for it.
- A renamed line keeps the spaces around its name, and everything from its first `(` on. If it begins with `(`, all of it is the name, as in the scene list.
- A name that's still being typed, with no speech yet, is renamed with the rest while the screen shows it as a speaker.
- Every line that's reworded to a name that isn't in capitals, or that could be misread, gets speaker as its choice, as in `[speaker] Anna`. A line that only gets a choice isn't counted as reworded.
- The caret goes to the end of its line even if no line was reworded. It stays put if the rename is canceled or refused.
- Nothing is suggested after a rename, or after undoing or redoing one.

Files
- Changes are saved within two seconds, and on any exit. A save writes UTF-8 with LF line ends, and a file that isn't UTF-8 is refused.
- When a script is read, a byte order mark at the very start of any line is dropped, even before a tag. So are several in a row, which an empty script leaves when it's joined. One anywhere else is text. Opening or printing alone never rewrites the file.
- Once there's a copy, every later save goes to it. A copy is also made if the last save fails, and if even that fails, the script is printed. In all those cases the exit code is 1.
- Each write of a copy gives it mode 600, even if it was removed or its mode was changed since.
- Once I've edited the script, Ctrl-S and any exit check that the file still has my version, even if it was saved earlier. So if someone else has gone on from my version, I still get a copy.
- A script that's a link from the working folder to somewhere outside it is refused. Open it by its real path.
- An export is refused if a link makes its name the script itself.
