# Screenplay

A screenwriting editor for the terminal. Just type: it tells scene headings, action, speakers, directions and speech apart, indents each, and shows where the pages break. It suggests the next speaker and completes locations.

Build it with `stet build`, and then:

    tmp/main play.txt                  # edit a script, which is saved as you type
    tmp/main play.txt --print pages    # print the paginated script
    tmp/main play.txt --print scenes   # print who speaks in each scene

Try typing this. A blank line ends a speech.

    int. lighthouse - night
    Rain hammers the glass.
    MARA
    (not turning)
    You're late.
    JON
    The ferry sank.

    She turns.

| Key | What it does |
|-|-|
| Tab, Shift-Tab | Accept the suggestion, or offer another |
| Ctrl-T | Choose the line's type by hand. Press it again for the next type, and in the end for automatic |
| Alt-1 to Alt-5, Alt-0 | Choose heading, action, speaker, direction or speech at once, or automatic |
| Ctrl-O | List who speaks in each scene, and jump to one |
| Ctrl-E | Write `play.pages.txt` and `play.scenes.txt` in the working folder |
| Ctrl-Z, Ctrl-Y | Undo, redo |
| Ctrl-S, Ctrl-Q | Save now, save and quit |
| Arrows, Home, End, Page Up, Page Down, Ctrl-Home, Ctrl-End | Move |

The script's file is plain text, as you typed it. A line whose type you chose begins with a tag such as `[speech] `, and has a dot beside it on the screen. NOTES.md has the finer rules.

## What's proved
These are about how a script is divided into pages (`pages.paginate`), whenever that returns:
- A page never ends on a heading or a name. It stops after one only at the end of the script, or if it holds nothing but headings and names, and then `(CONTINUED)` closes it.
- A page has `(MORE)`, and the next repeats the speaker's name, exactly when a speech is split between them.
- A split speech breaks at the end of a sentence, unless no sentence ends on that page. Recognizing the end of a sentence is only tested.
- The pages hold all of the script's text, once and in order, and none has too many rows.

And elsewhere:
- Recognition never overrules a type that you chose. The type worked out for two joined lines keeps the choice of each that has text, or the join is refused. A line reads back from its tagged form with the same text and choice.
- A scene's speakers are exactly the names that have speech under them, once each. Finding the scenes and that speech, and comparing spellings of a name, are only tested.

## What's only tested
Guessing a line's type, wrapping within the margins, filling a page as far as it can go, writing pages as text, that the screen's pages match the printed ones, suggestions, editing and undo (including that a chosen type stays with its words), and saving. The tests of saving include a power cut, a full disk, and two editors on one file.

Each key lays out the whole script again, which takes about 5 ms for 135 pages, and ten times that for ten times the pages.

## The code
| In src/ | What it has |
|-|-|
| script, wording, recognize | Lines, and how their types are decided |
| wrap, rows, sentences, breaks, pages | Rows and pages. page_rules has the terms of their proofs |
| printing, scenes | The two outputs |
| document, suggest, layout, app | The editor's state |
| keys, view, main | The terminal |
| script_file, storage | The file |
