# Notes

## Open questions
None.

## What must always hold
1. Filling a gap, teaching a form or joining two words never changes what I first wrote.
2. A word counts as unaided only if I typed all of it myself, with no hint and no paste.
3. Help shrinks only after I succeed on separate days, and one step at a time: the whole answer, its opening letters, its length.
4. A miss never brings me less help, and always shows me more of the answer, until I see all of it.
5. Neither a smaller hint nor the hints beside it give its whole answer away.
6. My diary is never lost to a full disk, a damaged file, a second copy of the program or a file put in its place, and never set aside without my being told where it is. A crash costs only the last second or so.
7. A right answer is never a miss, and however I leave the box, all that I typed there is in my gap, in its try or on my page.
8. A word's forms are one word. Changing form never gets me around a hint, or a second success in a day, and teaching a form or joining two words never takes help away or forgets a miss.
9. The list on Gaps is what my dictionary has at that moment for the chosen gap's word, and for no other.
10. Only Enter fills a gap or teaches a form.

## Other rules
- A day is the local date. It turns only after an hour without a key, even if the program is closed in between, and then opens the new day's page. Starting the program counts as a key.
- Each step down in help takes two separate days of success, and a miss brings back one step. Where that would show no more of the missed meaning's hint, it goes back two, to the whole answer, for that meaning and those that go with it. If the hint is already the whole answer, each of those goes back one step from its own days.
- A hint lasts for the rest of that day. One at 00:20 counts for the evening before, so after an hour's break the word can be unaided.
- The weekly page and her own prose aren't hints.
- I is always the capital of i, whatever the language.
- Capitals, spacing and invisible characters such as soft hyphens don't matter in a word, but accents and joiners (U+200C, U+200D) do. The program never guesses a form, so one that nobody has taught is another word.
- Punctuation at either end of an answer is optional, in the box and for being unaided. Apostrophes, hyphens, symbols and marks inside it matter, and so does all of a borrowed word, or of an answer with no letter or digit. If her friend gives both "Hund" and "Hund.", they're two pairs, or two forms.
- An apostrophe or a hyphen at an answer's end is spelling, so "po" is a miss for "po'". So are # % & @ § and ‰, which Unicode calls punctuation, so "C" is a miss for "C#".
- A word has one dictionary form, any number of other forms, and one history. The box hints at the dictionary form alone, and Week lists that. Any form is right, and makes the word unaided. Each answer in an older diary is a dictionary form.
- On Gaps, `Hunde = Hund` fills the gap with the left side, and makes the right side the dictionary form, even if the word had another. A plain answer that's already a form changes no word's forms, and nor does Ctrl-F on Words change a dictionary form. A form keeps the capitals that it was first taught with.
- A blank side or a second `=` is refused, and so is a form with `=` in it on Words. The text stays, to be corrected. An older answer with `=` in it still works.
- While the field on Gaps holds anything but spaces, even a refused answer, the words for the gap's borrowed word are listed under it, in the order of Words. What's typed doesn't narrow the list, and with no words there's no heading.
- That list is a look at each word that it shows, even if only her friend is at the screen or the answer is never entered. So one key in the field costs those words that day's chance of being unaided, and of a success under a smaller hint.
- A word that's too wide for that list goes on in the next row. The list takes its room from the list of gaps, and never from the sentence, the try, the field or a message. If it doesn't fit, its last row is `…`, and a form that's wholly cut off isn't a hint.
- Teaching that links two words of one borrowed word joins them. The word has all the forms, misses, hints and unaided days of both, and the days of success of whichever has fewer, or on a tie those of the one with the dictionary form.
- Ctrl-F in the box keeps what she has typed as the gap's try, in place of any earlier one. A try isn't a hint, a success or unaided, and no screen but Gaps shows it.
- What follows a try's first words also goes on the page at once, as typed text, starting with any optional punctuation at their end. Those are as many words, by spaces, as the chosen hint has, so `Ça va ?` has three. They're only in the try.
- A try is judged once, when its gap is filled on Gaps, and then dropped. It's right if the box would now take it, for any meaning and with whatever follows it. Otherwise it's a miss on the day of the filling, for the word that fills the gap and those that go with it, unless that word is new.
- A try is dropped unjudged if she fills its gap herself from the box, and her answer counts like any other. It's also dropped if she erases the gap or changes its borrowed word, but not if she goes back into the gap and closes it on the same word.
- "won't" and "rendez-vous" are one word each, but "l'eau" has "eau" in it, and so "o'clock" has "clock". In scripts without spaces, a word counts wherever its letters appear.
- A borrowed word can have several answers. All are hinted at and any is right. A miss counts against the one that's chosen with Up and Down.
- Meanings of one borrowed word go together when any form of one is spelled inside any form of the other, as "Freund" is in "Freundin", or when both go with a third. They all get the most help that any is due, and a success or a miss with one counts for all. Each is unaided only when it's typed in full. Each keeps its own days of success, so removing one, or the form that links them, can leave another with less help.
- These are hints too: having a gap filled, teaching a form, the list on Gaps, uncovering a word in the dictionary, and showing an earlier page's answers. A hint at any form is a hint at the whole word. Each form that's shown also counts for a word with a form that it contains or is part of, as with "der Garten" and "Garten". That takes whole words, so "Freund" can still be unaided after a look at "Freundin".
- A success doesn't count on the day of a miss, or after she has seen the whole answer that day, or one that goes with it, unless that's still her usual hint.
- On Enter, text that starts with a right answer is right if a space or punctuation follows, other than an apostrophe or a hyphen. Where the answer's last letter or digit, or the letter after it, is in a script without spaces, anything may follow but an accent on that letter. Those scripts are Chinese, Japanese, Thai, Lao, Khmer and Burmese. The longest such answer goes in the gap as she typed it, with as much of its own closing punctuation as she typed. The rest follows as typed text, with no line break. Its brackets make gaps with no hint, and one that she hadn't closed is still open. An answer with no letter or digit has to be all that she types.
- An answer to a hint can't be pasted. Esc, or going on with a space or punctuation, leaves the gap open and isn't a miss. A mark that one of the answers starts with, as in "¿qué?", starts an answer, and so does one that follows its optional punctuation.
- After a wrong answer the text stays in the box, where Left, Right, Home, End and Delete work. Enter isn't another miss while the text is the same as at her last wrong answer, even if she has chosen another meaning. Spaces that a correction leaves in front of a right answer are dropped. In an empty box, Left and Right close it.
- If the box closes without Enter or Ctrl-F, even in a crash, the gap stays open and the box's text follows it, unjudged. That's typed text, like the rest after a right answer, so other words in it can be unaided once the box has closed, though not after a crash.
- A smaller hint hides and counts only letters and digits, and shows other marks where they stand. The opening letters are the first third of each word's letters, rounded up, and a word of one letter has none. A word with no letters adds no count, but in an answer with none at all, every character counts as one.
- A smaller hint stops one letter short of spelling a form of its own word or of another meaning, so "Eidotter" beside "Ei" is `E_______`. A symbol is blanked in the same way, so "US$" beside "$" is `U__`.
- A miss takes a word off that week's page until she types it unaided again. Weeks start on Monday.
- Enter also closes a bracket, and so does leaving the screen. Esc keeps it as plain text, and so does a crash. Typed ［ ］ and 【 】 work as [ ] do, and a gap is always shown in [ ]. In a paste only [ ] make a gap, with no hint. A line break that's pasted into an open bracket is a space.
- She can edit any page. Erasing a filled gap leaves its pair in the dictionary, and removing a word opens the gaps of all its forms, with or without their punctuation, unless they belong to a form that's left. Removing one form opens just its own gaps in that way, and keeps the history. The dictionary form goes only with its word.
- The diary is diary.json in its folder, and only she can read it. The folder can be a link, but a diary.json that links out of it is refused. XDG_DATA_HOME, or else LOCALAPPDATA, moves the usual folder.
- sitting.json, beside it, has the day and the time of her last key. If that can't be read or saved, nothing is said, and the next start takes the clock's date.
- A file that's found in diary.json's place is kept once, however often the save is tried, in the first other-N that nothing has as its name. If it can't be read or kept, it's left as it is and the save has failed. A missing file is just written again.
- She has been told of a kept file once she presses a key while the screen names it, and starting counts as a key. Until then its folder has an empty file named `untold`, and the next start names it. A crash in the second after that key means that she's told again.
- A failed save of the diary is shown and tried again. If it still fails at the end, the pages that have changed or that diary.json lacks are printed, with their answers and tries.
- If she has changed nothing since the last save, closing leaves in place a replacement that only goes further: more pages, more writing at a page's end, filled gaps, new words or forms, or later successes, misses and hints. A last word that closing would have counted then isn't, and an open bracket stays plain text. The day's turn leaves it in place too. Any other replacement is set aside, even if her diary is unchanged.
- A replacement that goes further may have another dictionary form for a word. It lacks a day of success only if it has a miss on or after that day, so one in which joining two words took days away is set aside.
