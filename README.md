# Screenplay

A screenwriting editor for the terminal. Just type: it tells scene headings, action, speakers, directions and speech apart, indents each, and shows where the pages break. It suggests the next speaker and completes locations.

Build it with `stet build`, and then:

    tmp/main play.txt                  # edit a script, which is saved as you type
    tmp/main play.txt --print pages    # print the paginated script
    tmp/main play.txt --print scenes   # print who speaks in each scene

Try typing this. A blank line ends a speech.

    int. lighthouse - night
    Rain hammers the glass.
    MARA
    (not turning)
    You're late.
    JON
    The ferry sank.

    She turns.

| Key | What it does |
|-|-|
| Tab, Shift-Tab | Accept the suggestion, or offer another |
| Ctrl-T | Choose the line's type by hand. Press it again for the next type, and in the end for automatic |
| Alt-1 to Alt-5, Alt-0 | Choose heading, action, speaker, direction or speech at once, or automatic |
| Ctrl-O | List who speaks in each scene, and jump to one |
| Shift-Up, Shift-Down, in that list | Swap the highlighted scene with its neighbor |
| Ctrl-E | Write `play.pages.txt` and `play.scenes.txt` in the working folder, replacing any files of those names without asking |
| Ctrl-Z, Ctrl-Y | Undo, redo |
| Ctrl-S, Ctrl-Q | Save now, save and quit |
| Arrows, Home, End, Page Up, Page Down, Ctrl-Home, Ctrl-End | Move |
| Ctrl-Left, Ctrl-Right | Move to the previous or next start of a word |
| Shift with any key that moves | Select |
| Ctrl-A, Esc | Select everything, drop the selection |
| Ctrl-X, Ctrl-C, Ctrl-V | Cut, copy, paste. Ctrl-C doesn't quit |
| Ctrl-F | Find text, in any case. Enter selects the next match, and Esc cancels |
| Ctrl-G | Find it again |
| Ctrl-R | On a speaker's line, rename that character in the whole script. Enter renames, and Esc cancels |

The script's file is plain text, as you typed it. A line whose type you chose begins with a tag such as `[speech] `, and has a dot beside it on the screen. NOTES.md has the finer rules, including those for selecting, moving scenes and renaming.

If something else changes the file while you edit it, your version goes to a copy in the working folder, such as `play.copy-1.txt`. A copy is yours alone (mode 600) from the moment it's created, on any disk that keeps permissions. Exports get the permissions of any new file, or keep those of the file that they replace.

## How it guesses
Headings, names and the ends of sentences are guessed from wording. If a line gets the wrong type, choose it by hand.

**A heading** opens with INT, EXT, INT/EXT or I/E, in any case, and then a period or a space. Directly under a name, a direction or a label such as `COLD OPEN`, it also has to be in capitals or end in a dash and a time, as `int. bar - night` does. The label is then action.
- The dash is `-`, `--`, `–` or `—`, with space on each side. The times are day, night, morning, afternoon, evening, dawn, dusk, later and continuous, in any case.
- So `int. bar`, `int. bar - noon` and `int. bar - night.` are speech there, and the label becomes their speaker. A spoken `Ext. 204 - later` is taken for a heading.
- A numbered heading with a line directly under it, such as `12 INT. BAR - DAY`, can be taken for a name.

**A speaker** is a name of up to 38 columns with a line directly under it. The name is in capitals, unless it has spoken earlier. It may have extensions such as `(V.O.)`, and it doesn't end in a sentence's punctuation.
- A line directly under a speaker's name is never guessed to be another. Directly under a direction, a name has to be in capitals, even if it has spoken.
- A shout with no punctuation can be taken for a name. `GET OUT` is a speaker if there's a line directly under it, while `GET OUT!` isn't.
- In a name or a heading, a word still counts as capitals if it begins with Mc, Mac, De, Di, Du, La or Le directly before a capital. A word is a run of letters and digits. So `McCLANE`, `DR. DeLUCA` and `LEE-McCOY` count, but `McClane`, `De LUCA` and `VanDYKE` don't.

**A sentence** ends at `.`, `!`, `?`, `…` or a full-width stop, and any closing marks after it.
- The period of an initial, a known title or `No. 5` doesn't end one, so a sentence that ends in `3-D.` or `Main St.` isn't seen to end. The known titles are Adm., Capt., Cmdr., Col., Cpl., Det., Dr., Gen., Gov., Insp., Jr., Lt., Maj., Mr., Mrs., Ms., Mt., Prof., Pvt., Rev., Sen., Sgt., Sr., St. and vs.
- Before a word in lower case, nor does an ellipsis (spaced or not), a closing quote or a known short form. Those are approx., Ave., Blvd., dept., etc., Inc., Ltd. and Ph.D.
- Both lists apply in any case. No other titles or short forms are known, so `Fr.` and `Mme.` end a sentence, and a page can break after them.
- The German quotes `“`, `‘` and `«` close a quotation only between a sentence's stop and the next space or the line's end, with nothing but closing marks around them. So `„Geh.“` ends a sentence and `„RAUS!“` isn't a name, but `„RAUS“` can be taken for one. A French opening quote with no space before it, as in `Alors...« Quoi ? »`, is taken to end a sentence.

## Other limits
- A rename goes by the types that are shown, so a wrong guess can make it miss a name or reword a line of speech.
- A paste that the terminal doesn't mark as one runs as keys, and its tabs accept suggestions.
- A save parts the script from its hard links, so the file's other names keep the old draft.
- A script that's removed while it's open is written again with the permissions of any new file.
- The file isn't watched. If someone replaces it after your last save, that's noticed only at your next edit, Ctrl-S or exit.
- Two of these editors take turns to save, by a lock. Another program doesn't take that lock, so a change that it makes at the very instant of a save can be lost.

## What's proved
A proof covers the calls that return. That the code doesn't panic is only tested: indexes and the caret's place are checked as it runs, and a key that panics is dropped, leaving the script as it was.

The proofs about editing begin at the editor's commands, so that each key runs the right command is only tested. Where undo or redo is called proved, the proof is that an edit stores the right step, and that applying that step restores the script. That Ctrl-Z and Ctrl-Y apply it is only tested.

**Pages** (`pages.paginate`)
- A page's text stops at a heading or a name only at the end of the script, or if it holds nothing but headings and names and has no room for a row of what follows them. Then `(CONTINUED)` closes it.
- A page has `(MORE)`, and the next repeats the speaker's name, exactly when a speech is split between them. A speech with no name over it repeats none.
- A split speech breaks at the end of a sentence, unless no sentence ends in the rows that the page has room for.
- A split speech breaks in or after a direction only if the page has no action or speech to stop at.
- A page goes on at least to the last row that fits in which a sentence, a speech or a paragraph ends. A direction's sentences don't count.
- The pages hold all of the script's text, once and in order, and none has too many rows.

These stop at a list of pages and their rows. Where a row wraps, which lines get a blank row between them, recognizing the end of a sentence, and writing the pages as text are only tested.

**Names**
- Directly under a direction, a line is guessed to be a speaker's exactly when its name is in capitals and it would be one under speech (`recognize.guess`).
- A name that Tab puts on a line with no choice is marked as a speaker's, or would be guessed to be one in a script with nothing else but its speech (`Suggestion.applied_to`).

These are only tested: what counts as capitals, a name or a heading, giving each guess the type of the line above, and that an accepted name gets no needless mark.

**Chosen types**
- Choosing a type sets it on the caret's line, and keeps that line's text. That's proved for Alt-0 to Alt-5, and only tested for Ctrl-T.
- Recognition never overrules a type that you chose, and nor does accepting a suggestion.
- With nothing selected, typing or pasting plain text in a line keeps its choice. If that splits the line, each side that has any of its text keeps it. Other lines are left as they were.
- With nothing selected, deleting keeps the choice of each line that had text, or a join is refused and changes nothing. It's refused only if the two lines have different choices.
- A line reads back from its tagged form with the same text and choice.

For typing, pasting and deleting, the proof about the caret's line covers the whole command. The proof about the other lines covers just the edit itself (`Document.insert`, `Document.paste` and `Document.delete`), and that the command does nothing more is only tested.

Reading back a whole file, dropping its byte order marks, several undos or redos in a row, and undoing a typed word are only tested.

**Rewriting**
- A cut, paste, removal or replacement leaves all the text outside the selection as it was, with any type that was chosen for it. Text with no choice can gain one, when it's joined to text that has one.
- Such an edit is refused exactly when one line would have text with two different choices, and then the script and the selection stay as they were. Otherwise what was pasted is there, with its text's choices, and the caret is after it. This is proved of the edit itself (`Document.paste`).
- What a cut or a copy puts on the clipboard is the selected text.
- Swapping two scenes puts every line in its new place, with its words and any choice that it had, and adds no line. That each line of text keeps its type is checked on every move, which would be dropped otherwise.
- One undo straight after a cut, paste, removal or move puts back the lines, their choices and the caret.
- Selecting, copying and finding never change the script, and nothing is suggested while there's a selection.

These are only tested: that a cut, copy, paste, removal or move is carried out when you ask for it, which copied lines bring their choices, which scenes are swapped and where they begin and end, that they keep their speakers, that no line gets a needless choice, what a search finds, and what's highlighted.

**Renaming**
- A rename rewrites each speaker's line of that character, and leaves every other line's words as they were. No line is added or lost, or loses its choice. The speakers' lines are those that the screen shows as such, including a name that's still being typed.
- Each line of text keeps the type that it had on the screen. That's checked on every rename, and one that failed the check would be dropped.
- Each reworded line is chosen as a speaker's, or would be guessed to be one in a script with nothing else but its speech (`rename.rename_character`).
- If a rename changed anything, one undo straight after it puts back the lines, their choices and the caret.
- One redo straight after any undo puts back what that undid (`Document.redo`).
- A rewritten line still ends with its extensions, if it had a name before them (`wording.with_name`). A line that begins with `(` is replaced whole.
- The count is the number of lines whose text changed (`rename.rename_character`).
- Ctrl-R doesn't change the script, and nor does any key at a prompt but Enter for a new name.

These are only tested: that a rewritten line has the new name in place of the old, which spellings are one character's, that the prompt is for the caret's character, which names are accepted and that Enter then renames, that no line gets a needless choice, where the caret goes, and the messages.

**The screen** (`App`)
- The layout is always that of the script as it is now. While you type, a name with no speech yet may be laid out as a speaker. That stops when you move the caret, open the scene list or export, and doesn't start again until your next edit. A script that's just been opened has no such name.
- An export is made from the same line types that `--print` would work out for those lines.

The layout and the print both get their pages from `paginate`. That the screen then draws the rows that are printed is only tested, after generated keys and with blank rows included.

**Scenes** (`scenes.list`)
- There's one scene for each heading, in order and numbered from 1, and it runs to the next heading. An opening before the first is listed exactly when someone speaks in it.
- A scene's speakers are exactly the names in it that have speech under them, with only directions and blank lines between, once each.

Comparing spellings of a name, the order of the speakers, and the report's text are only tested.

**Saving**
- Every change to the lines, including an undo or a redo, raises the revision by which the editor knows that there's something to save.
- A revision is marked as saved only after a write has succeeded, and a save that fails leaves it unsaved. Once the script has been edited, every save that succeeds has written the file or read it again. When the editor closes, the script is saved, in its file or a copy, or else printed.
- Only a save, a conflict's copy and an export write files. A copy never replaces a file.
- A copy is created, and saved again, only by the library's calls for private files.

What a save puts in the file, the mode that a copy ends up with, noticing somebody else's change, saving within two seconds, and keeping an export off the script are only tested. Those tests include a power cut or a disk error at each step of a save, a full disk, and two editors on one file.

## What else is only tested
The rest of guessing a line's type, suggestions, what each key does, and keeping text within the margins.

Each key lays out the whole script again, which takes about 5 ms for 135 pages, and ten times that for ten times the pages. On 180 pages, a search, a scene's move or a paste of the whole script takes about 15 ms or less. A rename takes about 10 ms on 135 pages.

## The code
| In src/ | What it has |
|-|-|
| script, wording, recognize | Lines, and how their types are decided |
| wrap, rows, sentences, breaks, pages | Rows and pages. page_rules has the terms of their proofs |
| printing, scenes | The two outputs |
| passage, search, reorder, rename | Cutting and pasting, finding, moving scenes, and renaming a character |
| document, suggest, layout, app | The editor's state |
| keys, view, main | The terminal |
| script_file, storage | The file |
