# Screenplay

This is a terminal editor for writing a screenplay without thinking about margins. As you type, it tells scene headings, action, speakers, directions and speech apart, indents each, and shows where the pages break. It suggests the next speaker and completes locations. It prints the script in pages, and lists who speaks in each scene.

## A first script
Build the program and write a short script. You could also type these lines in the editor.

```sh
stet build
cat > play.txt <<'END'
int. lighthouse - night
Rain hammers the glass.
MARA
(not turning)
You're late.
JON
The ferry sank.

She turns.
END
```

A blank line ends a speech, so the last line is action. `tmp/main play.txt --print pages` prints the pages:

```text
                                                          1.

INT. LIGHTHOUSE - NIGHT

Rain hammers the glass.

                      MARA
                (not turning)
          You're late.

                      JON
          The ferry sank.

She turns.
```

`tmp/main play.txt --print scenes` prints the scene list:

```text
1. INT. LIGHTHOUSE - NIGHT
   MARA, JON
```

## Writing in the editor
`tmp/main play.txt` opens the script in the editor, or starts a new one if there's no such file. Your work is saved as you type, and Ctrl-Q quits.

| Key | What it does |
|-|-|
| Tab, Shift-Tab | Accept the suggestion, or offer another |
| Ctrl-T | Choose the line's type by hand. Press it again for the next type, and in the end for automatic |
| Alt-1 to Alt-5, Alt-0 | Choose heading, action, speaker, direction or speech at once, or automatic |
| Ctrl-O | List who speaks in each scene, and jump to one |
| Shift-Up, Shift-Down, in that list | Swap the highlighted scene with its neighbor |
| Ctrl-E | Write `play.pages.txt` and `play.scenes.txt` in the working folder, replacing any files of those names without asking |
| Ctrl-Z, Ctrl-Y | Undo, redo |
| Ctrl-S, Ctrl-Q | Save now, save and quit |
| Arrows, Home, End, Page Up, Page Down, Ctrl-Home, Ctrl-End | Move |
| Ctrl-Left, Ctrl-Right | Move to the previous or next start of a word |
| Shift with any key that moves | Select |
| Ctrl-A, Esc | Select everything, drop the selection |
| Ctrl-X, Ctrl-C, Ctrl-V | Cut, copy, paste. Ctrl-C doesn't quit |
| Ctrl-F | Find text, in any case. Enter selects the next match, and Esc cancels |
| Ctrl-G | Find it again |
| Ctrl-R | On a speaker's line, rename that character in the whole script. Enter renames, and Esc cancels |

The script's file is plain text, as you typed it. A line whose type you chose begins with a tag such as `[speech] `, and has a dot beside it on the screen. NOTES.md has the finer rules, including those for selecting, moving scenes and renaming.

If something else changes the file while you edit it, your version goes to a copy in the working folder, such as `play.copy-1.txt`. A copy is yours alone (mode 600) from the moment it's created, on any disk that keeps permissions. Exports get the permissions of any new file, or keep those of the file that they replace.

## How it guesses
Headings, names and the ends of sentences are guessed from wording. If a line gets the wrong type, choose it by hand.

**A heading** opens with INT, EXT, INT/EXT or I/E, in any case, and then a period or a space. Directly under a name, a direction or a label such as `COLD OPEN`, it also has to be in capitals or end in a dash and a time, as `int. bar - night` does. The label is then action.
- The dash is `-`, `--`, `–` or `—`, with space on each side. The times are day, night, morning, afternoon, evening, dawn, dusk, later and continuous, in any case.
- So `int. bar`, `int. bar - noon` and `int. bar - night.` are speech there, and the label becomes their speaker. A spoken `Ext. 204 - later` is taken for a heading.
- A numbered heading with a line directly under it, such as `12 INT. BAR - DAY`, can be taken for a name.

**A speaker** is a name of up to 38 columns with a line directly under it. The name is in capitals, unless it has spoken earlier. It may have extensions such as `(V.O.)`, and it doesn't end in a sentence's punctuation.
- A line directly under a speaker's name is never guessed to be another. Directly under a direction, a name has to be in capitals, even if it has spoken.
- A shout with no punctuation can be taken for a name. `GET OUT` is a speaker if there's a line directly under it, while `GET OUT!` isn't.
- In a name or a heading, a word still counts as capitals if it begins with Mc, Mac, De, Di, Du, La or Le directly before a capital. A word is a run of letters and digits. So `McCLANE`, `DR. DeLUCA` and `LEE-McCOY` count, but `McClane`, `De LUCA` and `VanDYKE` don't.

**A sentence** ends at `.`, `!`, `?`, `…` or a full-width stop, and any closing marks after it.
- The period of an initial, a known title or `No. 5` doesn't end one, so a sentence that ends in `3-D.` or `Main St.` isn't seen to end. The known titles are Adm., Capt., Cmdr., Col., Cpl., Det., Dr., Gen., Gov., Insp., Jr., Lt., Maj., Mr., Mrs., Ms., Mt., Prof., Pvt., Rev., Sen., Sgt., Sr., St. and vs.
- Before a word in lower case, nor does an ellipsis (spaced or not), a closing quote or a known short form. Those are approx., Ave., Blvd., dept., etc., Inc., Ltd. and Ph.D.
- Both lists apply in any case. No other titles or short forms are known, so `Fr.` and `Mme.` end a sentence, and a page can break after them.
- The German quotes `“`, `‘` and `«` close a quotation only between a sentence's stop and the next space or the line's end, with nothing but closing marks around them. So `„Geh.“` ends a sentence and `„RAUS!“` isn't a name, but `„RAUS“` can be taken for one. A French opening quote with no space before it, as in `Alors...« Quoi ? »`, is taken to end a sentence.

## Other limits
- A rename goes by the types that are shown, so a wrong guess can make it miss a name or reword a line of speech.
- A paste that the terminal doesn't mark as one runs as keys, and its tabs accept suggestions.
- A save parts the script from its hard links, so the file's other names keep the old draft.
- A script that's removed while it's open is written again with the permissions of any new file.
- The file isn't watched. If someone replaces it after your last save, that's noticed only at your next edit, Ctrl-S or exit.
- Two of these editors take turns to save, by a lock. Another program doesn't take that lock, so a change that it makes at the very instant of a save can be lost.

## What's proved and what's only tested
`stet prove` checks the proofs, and `stet test --scripts` runs the tests. A proof holds for every script, but only for calls that return, so it's only tested that the code doesn't panic. A key that panics is dropped, and leaves the script as it was.

**Pages.** It's proved that the pages hold all of the text, once and in order, and that none has too many rows. A page's text stops at a heading or a name only if the script ends there or the page holds nothing else, and then `(CONTINUED)` closes it. A split speech gets `(MORE)` and repeats its speaker's name, and it breaks between sentences if one ends in the rows that fit. Finding where sentences end, keeping within the margins and writing the pages as text are only tested.

**Scenes.** It's proved that the list has a scene for each heading, in order, with exactly the names that have speech under them. Comparing spellings of a name and writing the list as text are only tested.

**Types.** It's proved that neither a guess nor an accepted suggestion overrules a type that you chose, and that a line reads back from its tagged form with the same text and choice. Whether the guesses and suggestions are right is only tested, as is reading back a whole file.

**Editing.** It's proved that typing, cutting and pasting leave the text outside the selection as it was, with any type that you chose for it. Moving a scene loses, adds and rewords no line. A rename rewords only the lines that are shown as that character's name. A cut, paste, move or rename stores one step for undo, which puts back the lines, their choices and the caret. That each line of text keeps its type is checked on every move and rename, which is dropped if the check fails. It's only tested that each key does its job, including Ctrl-Z, and that a renamed line gets the new name.

**The screen.** It's proved that the layout is never out of date, and that an export uses the same line types as `--print`. That the screen draws the rows that get printed is only tested.

**Saving.** It's proved that an edit counts as saved only after a write has succeeded, and that a new copy never replaces a file. When the editor closes, the script is saved in its file or a copy, or else printed. What a save puts in the file, noticing somebody else's change, a copy's permissions and saving within two seconds are only tested. Those tests include power cuts, disk errors and two editors on one file.

`stet prove --list-claims` gives the exact claims, and some finer ones that aren't described here.

## Speed
Each edit lays out the whole script again, which takes about 5 ms for 135 pages, and ten times that for ten times the pages. On 135 pages, a search, a rename, a scene's move or a paste of the whole script takes about 15 ms or less.

## The code
| In src/ | What it has |
|-|-|
| script, wording, recognize | Lines, and how their types are decided |
| punctuation, sentences | Marks, titles and short forms, and where sentences end |
| wrap, rows, breaks, pages | Rows and pages. page_rules has the terms of their proofs |
| printing, scenes | The two outputs |
| passage, search, reorder, rename | Cutting and pasting, finding, moving scenes, and renaming a character |
| document | The lines being edited, with the caret, the selection and undo |
| display, layout, suggest | The line being typed, the rows on the screen, and suggestions |
| app | The editor's state, and what each command does |
| keys, view, main | The terminal |
| script_file, storage | The file |

A module's tests are in the .tests file of its name. The tests in finding, moving, pasting, renaming, selecting and speaking press keys in the editor of editor.tests, which also names the keys. samples.tests turns text into scripts, and test/ runs the built program.
