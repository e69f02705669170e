# Notes

## Open questions
- **What if a word's first third spells another meaning?** `Eid_____` would give away "Ei" beside it. Rule 5 wins, so the hint stops one letter short, as `E_______`. A symbol is blanked in the same way, so "US$" beside "$" is `U__`.
- **Is an apostrophe or a hyphen at an answer's end optional?** It's taken as spelling, like a symbol, so "po" is a miss for "po'". So are # % & @ § and ‰, which Unicode calls punctuation, so "C" is a miss for "C#".

## What must always hold
1. Filling a gap never changes what I first wrote.
2. A word counts as unaided only if I typed all of it myself, with no hint and no paste.
3. Help shrinks only after I succeed on separate days, and one step at a time: the whole answer, its opening letters, its length.
4. After a miss I get more help, never less.
5. Neither a smaller hint nor the hints beside it give its whole answer away.
6. My diary is never lost to a full disk, a damaged file, a second copy of the program or a file put in its place, and a crash costs only the last second or so.
7. A right answer is never a miss, and what I typed after it is kept.

## Other rules
- A day is the local date. It turns only after an hour without a key, even if the program is closed in between, and then opens the new day's page. Starting the program counts as a key.
- Each step down in help takes two separate days of success, and a miss brings back one step.
- A hint lasts for the rest of that day. One at 00:20 counts for the evening before, so after an hour's break the word can be unaided.
- The weekly page and her own prose aren't hints.
- I is always the capital of i, whatever the language.
- Capitals, spacing and invisible characters such as soft hyphens don't matter in a word, but accents and joiners (U+200C, U+200D) do. Another form of a word is another word.
- Punctuation at either end of an answer is optional, in the box and for being unaided. Apostrophes, hyphens, symbols and marks inside it matter, and so does all of a borrowed word, or of an answer with no letter or digit. If her friend gives both "Hund" and "Hund.", they're two pairs.
- "won't" and "rendez-vous" are one word each, but "l'eau" has "eau" in it, and so "o'clock" has "clock". In scripts without spaces, a word counts wherever its letters appear.
- A borrowed word can have several answers. All are hinted at and any is right. A miss counts against the one that's chosen with Up and Down.
- Meanings of one borrowed word go together when one is spelled inside the other, as "Freund" is in "Freundin", or when both go with a third. They all get the most help that any is due, and a success or a miss with one counts for all. Each is unaided only when it's typed in full. Each keeps its own days of success, so removing one can leave another with less help.
- These are hints too: having a gap filled, uncovering an answer in the dictionary, and showing an earlier page's answers. A hint also counts for a word that it contains or is part of, as with "der Garten" and "Garten". That takes whole words, so "Freund" can still be unaided after a look at "Freundin".
- A success doesn't count on the day of a miss, or after she has seen the whole answer that day, or one that goes with it, unless that's still her usual hint.
- On Enter, text that starts with a right answer is right if a space or punctuation follows, other than an apostrophe or a hyphen. The longest such answer goes in the gap as she typed it, with as much of its own closing punctuation as she typed. The rest follows as typed text, with no line break. Its brackets make gaps with no hint, and one that she hadn't closed is still open. An answer with no letter or digit has to be all that she types.
- An answer to a hint can't be pasted. Esc, or going on with a space or punctuation, leaves the gap open and isn't a miss. A mark that one of the answers starts with, as in "¿qué?", starts an answer, and so does one that follows its optional punctuation.
- A smaller hint hides and counts only letters and digits, and shows other marks where they stand. The opening letters are the first third of each word's letters, rounded up, and a word of one letter has none. A word with no letters adds no count, but in an answer with none at all, every character counts as one.
- A miss takes a word off that week's page until she types it unaided again. Weeks start on Monday.
- Enter also closes a bracket, and so does leaving the screen. Esc keeps it as plain text, and so does a crash. Typed ［ ］ and 【 】 work as [ ] do, and a gap is always shown in [ ]. In a paste only [ ] make a gap, with no hint. A line break that's pasted into an open bracket is a space.
- She can edit any page. Erasing a filled gap leaves its pair in the dictionary, and removing a pair opens its gaps again, with or without their punctuation, unless they belong to a pair that's left.
- The diary is diary.json in its folder, and only she can read it. The folder can be a link, but a diary.json that links out of it is refused. XDG_DATA_HOME, or else LOCALAPPDATA, moves the usual folder.
- sitting.json, beside it, has the day and the time of her last key. If that can't be read or saved, nothing is said, and the next start takes the clock's date.
- A file that's found in diary.json's place is kept once, however often the save is tried, in the first other-N that nothing has as its name. If it can't be read or kept, it's left as it is and the save has failed. A missing file is just written again.
- A failed save of the diary is shown and tried again. If it still fails at the end, the pages that have changed or that diary.json lacks are printed, with their answers.
- Quitting saves even an unchanged diary if diary.json no longer has all of it. A replacement that only adds pages and pairs is left in place until she changes something.
