# Reviews

## 9 January 2027, at 5c28ffd
I drove the built program in a terminal, at 80 by 24 unless it says otherwise, and found two bugs. Neither is in the list on Gaps.

**What I tried**
- The list on Gaps: 30 words, 70 forms in wide characters, tabs, a long try, a refusal, pasted line breaks, Ctrl-J and Alt-Enter. In the two lists that were cut short, just the words on the screen were recorded as hints.
- Teaching, joining, tries, going back into a gap, removing a word, and each way of leaving the box.
- An empty, cut-short, linked or replaced diary.json, a folder that's removed or replaced while in use, a hang-up, a kill, no terminal, and six settings of TZ.
- 100,000 random keys, pastes and resizes, down to one row or column, with odd Unicode. Nothing panicked.
- 5,000 words beside 12 meanings of 50 forms each, and a pasted page of 10,000 gaps. No step took a second.

### Bug 1: a right answer and the sentence after it are lost if she leaves before Enter
**Input.** "dog" has "Hund". On Write, type `Ich habe einen [dog]Hund und er ist sehr lieb.` Press Ctrl-Q, and start the program again.

**Right answer.** What she typed is still there, or she's warned before it goes. README.md invites her to go on with her sentence in the box, and says "Your diary is saved every second, and when you leave." NOTES.md's rule 7 says that what she typed after a right answer is kept, and rule 6 that a crash costs only the last second or so. The text of an open bracket does survive a hang-up, and NOTES.md says that it survives leaving the screen.

**What it did.** It exits with 0 and says nothing. The page reads `Ich habe einen [dog]`, and `Hund und er ist sehr lieb.` is nowhere in diary.json. The same text is lost on Tab, on Ctrl-C, and on a kill five seconds after her last key. It's also lost with no key at all, if she walks away and the day turns (seen in a test `Session`).

### Bug 2: with many meanings, the box hides what she types and the hint that she has chosen
**Input.** "get" has 30 words, as in the ticket's case 5, each with four days of success. On Write, type `Ich [get]`. Press Up, type `falsch` and press Enter.

**Right answer.** She can see what she's typing, which meaning is chosen, that she was wrong, and the larger hint. NOTES.md says that all the meanings are hinted at, that a miss counts against the one that's chosen with Up and Down, and that after a miss she gets more help.

**What it did.** The box shows the first 18 hints and a `…`, and doesn't scroll. The page, the `Type:` line, the `Hint:` marker and `It isn't "falsch"` are all off the screen. The miss is recorded against the 30th meaning, and nothing on the screen says so. With 16 meanings, the page and `Type:` still fit. With 17, the page and the message about a miss are gone, and with 18 so is `Type:`.

### For the owner to decide
I saw each of these. README.md or NOTES.md allows it, or doesn't rule it out, but it could hurt a user.

1. **Esc, a wrong answer and a try also lose the rest of her sentence.** `Ein [dog]Hunde bellen laut im Park.` with Ctrl-F, and then `Hunde = Hund` on Gaps, leaves `Ein Hunde[dog]`. The try was right, and `bellen laut im Park.` is gone. After `[dog]Hunt bellt laut.` and Enter, the text is shown until her next key.
2. **In Japanese, going on after a right answer is a miss.** "dog" has "犬". `私は[dog]犬が好きです。` and Enter takes two days of success away, and drops the sentence. The rule wants a space or punctuation after the answer, which such a sentence doesn't have. `Hund🙂` is a miss too, and so is Turkish `ışık` for "Işık". All three sit badly with rule 7.
3. **A sync can still lose pages with no message.** An older diary.json that arrives while the program is closed is taken for the diary. One that arrives during a save is saved over, and no other-1 is made.
4. **If the diary's folder is removed while it's open, the dictionary is lost.** The screen says "Not saved", but the folder isn't made again. Quitting prints the pages, and not the words' forms or histories.
5. **One stray key on Gaps costs a word its day.** With "Hund" at two days and `[dog]` open, `x` and Backspace there mean that "Hund" is neither unaided nor a success that day. This is NOTES.md's open question.
6. **Help can shrink without being earned.** A word that's copied from Week is unaided, and a success. Removing a new "Freundin" takes a well-known "Freund" from the whole answer to its length in one step.
7. **A full-width `＝` doesn't teach a form,** though ［ ］ work as brackets. `Hundes＝Hund` goes into the gap whole, and becomes a new word.

## 9 January 2027, second review, at dc6b7f2
The code is the same as in the review above, so I looked elsewhere. I drove the built program in a terminal of 80 by 24, and found three more bugs. None of them destroys any writing.

**What I tried**
- Two copies of a diary with a sync between them, opening other-1 beside its diary, a save that fails for lack of room, and Ctrl-Z followed by `fg`, a second start or a closed window.
- The usual folder through links, odd folder names and values of XDG_DATA_HOME, another program's diary.json, a date that's in it twice, and a damaged sitting.json.
- A diary written by the program as it was before forms (ef58cbf), opened by this one and then by that one again.
- Words and its three dialogs, Week, editing an earlier page, the field's editing keys on Gaps, and pastes that arrive slowly or have control characters in them.
- Long answers, one-letter answers, articles, and Chinese, Greek, Catalan and Ukrainian spelling.
- Ten years of pages and 5,000 words with full histories, 20 MB in all. No key took a quarter of a second.

### Bug 1: closing an idle window puts an older diary in place of a newer one, and she's never told
**Input.** Her diary has one page, and "dog" has "Hund", with two days of success. She leaves it open on one computer. On another, she types `Heute war mein Hund im Park. ` and quits, and a sync brings that diary.json to the first. Without pressing a key there, she closes its terminal window, and later starts the program again.

**Right answer.** The new page is still in her diary, or else she's told where it went. The newer file has all that the idle copy has, and NOTES.md says that quitting saves an unchanged diary "if diary.json no longer has all of it". Of a file that's set aside, README.md says "The screen says so, and so does a message when you quit."

**What it did.** The screen said nothing while the window was open. On the hang-up, the older diary was saved over the newer one. The next start shows an empty page, with "Hund" back at two days, and no message. The page is in other-1/diary.json, but nothing tells her to look there. Ctrl-Q puts the older diary back too, though it does print the message.

### Bug 2: looking up a long answer costs her the day, and doesn't show all of it
**Input.** "speed limit" has "die Geschwindigkeitsbegrenzung", with two days of success and no other form. On Words, press Enter.

**Right answer.** She can read the whole answer. README.md says that "Enter uncovers a word with all its forms", and the screen has many empty rows. The same word is shown in full once it has a second form.

**What it did.** It shows `die Geschwindigkeitsbegrenzu…`, and Right and End don't scroll it. The look-up is recorded all the same, so a right answer in the box later that day earned nothing. Any answer that's wider than 29 columns is cut, as in `Ich freue mich darauf, von I…` and `今年もどうぞよろしくお願いい…`. To read the rest there, she has to widen the window or open a dialog that changes the word.

### Bug 3: a word that she typed before any hint isn't unaided, if she next goes back into a gap for it
**Input.** "dog" has "Hund", with two days of success and no hint today. An earlier page reads `Ein [dog]. `, with the gap open. Open it from Pages and type `Mein Hund`. Press Left 11 times, then Backspace and `]`, and go to Week.

**Right answer.** "Hund" is unaided, and has three days of success. README.md says that a word is unaided "when you type all of it into a page, with nothing pasted, before you've had any hint at it that day".

**What it did.** Week says "0 words unaided", and "Hund" still has two days. It does count if she leaves out the Backspace and `]`, or types a full stop after `Hund`.

### For the owner to decide
I saw each of these. README.md or NOTES.md allows it, or doesn't clearly rule it out, but it could hurt a user.

1. **A miss can bring no more help, despite rule 4.** "dog" has "狗", with four days of success. The hint is `_ (1 letter)` both before and after a wrong answer. It's the same after "Ctrl-G: more help", which seems to do nothing but takes two days away. That covers a great many Chinese and Japanese words. "an", with the form "a", likewise stays `__ (2 letters)`.
2. **A short word takes the help away from meanings that she has never used.** "to" has "a", "para", "hacia" and "hasta", all new. After `Voy a casa.` on four days, `[to]` gives just the length of all four, since each has the letter a in it.
3. **A hint at an article counts against every noun that has it.** "the" has "der", and "der Hund" and "der Garten" have two days each. After `[the]der` and Enter, typing `Der Hund` isn't unaided, and answering `d__ Ga____` rightly isn't a success. Nothing says why.
4. **A space or the shape of an apostrophe can make a right answer a miss.** `z.B.` is a miss for "z. B.", though NOTES.md says that spacing doesn't matter. `п'ять` is a miss for "пʼять", which has the Ukrainian apostrophe (U+02BC), though ’ and ' count as the same.
5. **A typo on the right of `=` becomes the dictionary form, and Words can't remove it.** With "Hund" and "Hunde" at four days, `Hunde = Hudn` makes "Hudn" the word that's hinted at. Ctrl-R offers only the two good forms, and Ctrl-X takes the history too.
6. **One mistake, tried in two gaps, is two misses.** After `[dog]Hunds` and Ctrl-F twice, filling both gaps takes "Hund" from four days to none, though nobody had corrected her in between.
7. **Esc, after Backspace into an open gap, drops the gap and its try.** The page is left with `[dog` as plain text. NOTES.md doesn't list that among the ways to lose a try.
