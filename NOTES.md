# Notes

## Rules that must always hold
1. No page ends on a scene heading or a speaker's name.
2. A speech that's split across pages breaks between sentences where it can, and the next page repeats the name, marked as continued.
3. A line type that I chose by hand is never overruled, whatever I type around it, and even after I close the file.
4. The printed script has every word that I wrote, once and in order, and nothing runs off the page.
5. The page breaks that I see are the ones that get printed.
6. The scene list has every scene, with everyone who speaks in it and nobody else.
7. I never lose what I typed, and the editor never overwrites somebody else's changes to the script.

## Other rules
Types
- A heading opens with INT, EXT, INT/EXT or I/E and a period or a space, in any case. Directly under a direction, a name or a line that could be one, it also has to be in capitals or end in a dash and a time. A label over such a heading, as `COLD OPEN` might be, is action.
- That dash is `-`, `--`, `–` or `—`, with space on each side. The time is day, night, morning, afternoon, evening, dawn, dusk, later or continuous, in any case, with nothing but spaces after it.
- A speaker is a name of up to 38 columns with a line directly under it. It's in capitals, or is someone who has spoken earlier. It may have extensions such as `(V.O.)`, and doesn't end in a sentence's punctuation.
- Wherever a name or a heading has to be in capitals, a word may begin with Mc, Mac, De, Di, Du, La or Le, spelled just so, directly before a capital. Its other letters must be capitals. A word is a run of letters and digits, so `LEE-McCOY` has two.
- While a name is being typed, it's laid out as a speaker before it has any speech. If the caret moves away or the script is exported first, it becomes action, and the page breaks follow.
- In dialogue, a line that's all in parentheses is a direction, and any other line that isn't a heading or a speaker is speech. Everything else is action.
- Transitions aren't a type, so `CUT TO:` is action, or speech if it's directly under dialogue.
- A hand-chosen speech with no name over it is nobody's. It adds no one to the scene list, and goes on overleaf under a bare `(CONT'D)`.
- Both halves of a split line keep its chosen type. Two lines of text with different chosen types can't be joined. A blank line's choice goes when the line does.

Pages
- A page is 60 columns by 54 rows, under its number and a blank line. A form feed separates printed pages.
- Headings and names are shown in capitals. Spaces before a line are ignored, a tab or a form feed is shown as a space, and other control characters as `?`.
- A blank row is added between blocks where the writer left none. Blank lines at the top or bottom of a page aren't printed.
- A page that can only stop at a heading or a name closes with `(CONTINUED)`. That happens when the script stops on one, or when a whole page holds nothing else, as in an outline or above a page's worth of blank lines.
- If a speech's first sentence doesn't fit, the speech moves to the next page. A direction stays with the words after it, unless the page has nowhere else to stop but a heading or a name. Action breaks between sentences too, with no marks.
- A period after a common title or an initial doesn't end a sentence, and nor does the one in `No. 5`. Before a lower-case word, nor does an ellipsis (spaced or not), a closing quote or a common short form such as `etc.`
- `“`, `‘` and `«` close a quotation when they come directly after a sentence's stop or its other closing marks, and only closing marks lie between them and the next space or the line's end. They then count as `”` does, so a sentence can end after them, and `„RAUS!“` isn't a name.
- A repeated name that's too long for one row is cut short. The screen leaves out the last page's `(CONTINUED)`.

Suggestions and scenes
- The likeliest speakers are the others in this scene's conversation, latest first, then known speakers whom its action names, then the rest. Whoever spoke last comes at the end, or after some action, before those who aren't in the scene.
- A location is what's between a heading's opener and its last dash. The latest is offered first. A heading with no opener gets no completions.
- Suggestions appear only while typing at the end of a line, and only Tab accepts one. That writes the whole line in capitals, so `McC` becomes `MCCLANE`. An accepted name that wouldn't be recognized is marked as a speaker.
- The scene list ignores case and extensions. A name with only a direction doesn't speak. Speech before the first heading is listed under "Before the first scene".
- While the scene list is open, the keys that save, export and quit work, and those that edit do nothing.

Files
- Changes are saved within two seconds, and on any exit. A save writes UTF-8 with LF line ends, and a file that isn't UTF-8 is refused.
- If someone else has changed the file, this editor's version goes to `NAME.copy-N.txt` in the working folder from then on. The same happens if the last save fails, and if even that fails, the script is printed. In those cases the exit code is 1.
- Once I've edited the script, Ctrl-S and any exit check that the file still has my version, even if it was saved earlier. So if someone else has gone on from my version, I still get a copy. A file that's been removed is written again.
- A script that's a link from the working folder to somewhere outside it is refused. Open it by its real path.
- An export replaces any file of its name without asking, even the export of another script with the same stem. It's refused if a link makes that name the script itself.
