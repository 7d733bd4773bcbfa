# Notes

## Open questions
- **What if a page can only end on a heading or a name?** That happens when the script itself stops on one, or when a whole page holds nothing else, as in an outline. SPEC.md says "never", so such a page ends with a `(CONTINUED)` line.
- **Are transitions a type?** SPEC.md lists five types and they aren't among them, so `CUT TO:` is action.

## Rules that must always hold
1. No page ends on a scene heading or a speaker's name.
2. A speech that's split across pages breaks between sentences where it can, and the next page repeats the name, marked as continued.
3. A line type that I chose by hand is never overruled, whatever I type around it, and even after I close the file.
4. The printed script has every word that I wrote, once and in order, and nothing runs off the page.
5. The page breaks that I see are the ones that get printed.
6. The scene list names everyone who speaks in a scene, and nobody else.
7. I never lose what I typed, and the editor never overwrites what somebody else saved.
