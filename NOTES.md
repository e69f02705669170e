# Notes

## Open questions
None.

## What must always hold
1. Filling a gap, teaching a form or joining two words never changes what I first wrote.
2. A word counts as unaided only if I typed all of it myself, with no hint and no paste.
3. Help shrinks only after I succeed on separate days, and one step at a time: the whole answer, its opening letters, its length.
4. A miss never brings me less help, and always shows me more of the answer, until I see all of it.
5. Neither a smaller hint nor the hints beside it give its whole answer away.
6. My diary is never lost to a full disk, a damaged file, a second copy of the program or a file put in its place, and never set aside without my being told where it is. A crash costs only the last second or so.
7. A right answer is never a miss, and however I leave the box, all that I typed there is in my gap, in its try or on my page.
8. A word's forms are one word. Changing form never gets me around a hint, or a second success in a day, and teaching a form or joining two words never takes help away or forgets a miss.
9. The list on Gaps is what my dictionary has at that moment for the chosen gap's word, and for no other.
10. Only Enter fills a gap or teaches a form.

## Other rules
These add to what README.md says.

### Days and weeks
- A day is the local date. The hour without a key that lets it turn runs on while the program is closed, and starting the program counts as a key. So a hint at 00:20 counts for the evening before, and after an hour's break the word can be unaided.
- A miss takes a word off that week's page until she types it unaided again. Weeks start on Monday.

### Spelling
- Capitals, extra spaces and invisible characters such as soft hyphens don't matter in a word, but accents and joiners (U+200C, U+200D) do.
- Punctuation at either end of an answer is optional, in the box and for being unaided. Marks inside it matter, and so does all of a borrowed word, or of an answer with no letter or digit. If her friend gives both "Hund" and "Hund.", they're two words, or two forms.
- Apostrophes, hyphens and symbols are spelling even at an answer's end, so "po" is a miss for "po'". That includes # % & @ § and ‰, which Unicode calls punctuation, so "C" is a miss for "C#".
- On the page, "won't" and "rendez-vous" are one word each, but "l'eau" has "eau" in it, and so "o'clock" has "clock". A symbol ends a word there, and in scripts without spaces a word counts wherever its letters appear.

### The page
- Enter also closes a bracket, and so does leaving the screen. Esc keeps it as plain text. Typed ［ ］ and 【 】 work as [ ] do, and a gap is always shown in [ ]. In a paste only [ ] make a gap, with no hint. A line break that's pasted into an open bracket is a space.
- Erasing a filled gap leaves its word in the dictionary.

### The box
- Going on with a space or punctuation leaves the gap open and isn't a miss, and in an empty box Left and Right do the same. But a mark that one of the answers starts with, as in "¿qué?", starts an answer, and so does one that follows its optional punctuation.
- On Enter, text that starts with a right answer is right if a space or optional punctuation follows. Where the answer's last letter or digit, or the letter after it, is in a script without spaces, anything may follow but an accent on that letter. Those scripts are Chinese, Japanese, Thai, Lao, Khmer and Burmese. An answer with no letter or digit has to be all that she types.
- The answer goes in the gap as she typed it, with as much of its own closing punctuation as she typed, and without spaces in front of it.
- Text that goes from the box to the page, even in a crash, is typed text with no line break after it. Its brackets make gaps with no hint, and one that she hadn't closed is still open. Its words can be unaided once the box has closed, though not after a crash.
- Left, Right, Home, End and Delete work in the box. Enter on the text of her last wrong answer isn't another miss, even if she has chosen another meaning.

### Hints and misses
- A smaller hint hides and counts only letters and digits, and shows other marks where they stand. The opening letters are the first third of each word's letters, rounded up, and a word of one letter has none. A word with no letters adds no count, but in an answer with none at all, every character counts as one.
- A smaller hint stops one letter short of spelling a form of its own word or of another meaning, so "Eidotter" beside "Ei" is `E_______`. A symbol is blanked in the same way, so "US$" beside "$" is `U__`.
- Meanings go together when any form of one is spelled inside any form of the other, or when both go with a third. Each keeps its own days of success, and is unaided only when it's typed in full.
- The meaning that she missed decides how many steps its group goes back. If its hint is already the whole answer, each of them goes back one step from its own days.
- Uncovering a word on Words and showing an earlier page's answers are hints too. Each form that's shown also counts for a word with a form that it contains or is part of, as with "der Garten" and "Garten". That takes whole words, so "Freund" can still be unaided after a look at "Freundin".

### Forms
- The right side of `=` becomes the dictionary form even if the word had another. A plain answer that's already a form changes no word's forms, and nor does Ctrl-F on Words change a dictionary form. A form keeps the capitals that it was first taught with.
- A blank side or a second `=` is refused, and so is a form with `=` in it on Words. The text stays, to be corrected.
- If two joined words have as many days of success, those of the one with the dictionary form are kept.
- Removing a word or a form opens its gaps with or without their punctuation, unless they belong to a form that's left. The dictionary form goes only with its word.

### The list on Gaps
- It's there while the field holds anything but spaces, even a refused answer, and is in the order of Words, with each dictionary form first. What's typed doesn't narrow it, and with no words there's no heading.
- A word that's too wide goes on in the next row. The list takes its room from the list of gaps, and never from the sentence, the try, the field or a message. If it doesn't fit, its last row is `…`, and a form that's wholly cut off isn't a hint.

### Tries
- A try is all that she typed in the box, and replaces any earlier one. It isn't unaided, and no screen but Gaps shows it.
- Its first words are counted by spaces in the chosen hint, so `Ça va ?` has three. What goes on the page starts with any optional punctuation at their end.
- It's right if the box would take it for any meaning, with whatever follows it. A wrong one is also a miss for the meanings that go with the word that fills its gap.
- It's dropped if she erases its gap, but not if she goes back into the gap and closes it on the same word.

### Files
- Only she can read diary.json. Its folder can be a link, but a diary.json that links out of it is refused. XDG_DATA_HOME, or else LOCALAPPDATA, moves the usual folder.
- sitting.json, beside it, has the day and the time of her last key. If that can't be read or saved, nothing is said, and the next start takes the clock's date.
- A failed save of the diary is shown and tried again. If it still fails at the end, the pages that have changed or that diary.json lacks are printed, with their answers and tries.
- A file that's found in diary.json's place is kept once, however often the save is tried. If it can't be read or kept, it isn't saved over, and the save has failed. A missing file is just written again. But if her diary is empty and unchanged, closing saves nothing, even over a damaged file.
- She has been told of a kept file once she presses a key while the screen names it, and starting counts as a key. Until then its folder has an empty file named `untold`. A crash in the second after that key means that she's told again. The message on quitting names only the files that this run kept.
- A replacement only goes further if all that it has besides is more pages, more writing at a page's end, filled gaps, new words or forms, another dictionary form, or later successes, misses and hints. It may lack a day of success only if it has a miss on or after that day, so one in which joining two words took days away is set aside, even if her diary is unchanged.
- The day's turn leaves such a replacement in place, as closing does. A last word that they would have counted then isn't saved as unaided, and an open bracket stays plain text.
