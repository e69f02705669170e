# Reviews

## 9 January 2027, at 5c28ffd
I drove the built program in a terminal, at 80 by 24 unless it says otherwise, and found two bugs. Neither is in the list on Gaps.

**What I tried**
- The list on Gaps: 30 words, 70 forms in wide characters, tabs, a long try, a refusal, pasted line breaks, Ctrl-J and Alt-Enter. In the two lists that were cut short, just the words on the screen were recorded as hints.
- Teaching, joining, tries, going back into a gap, removing a word, and each way of leaving the box.
- An empty, cut-short, linked or replaced diary.json, a folder that's removed or replaced while in use, a hang-up, a kill, no terminal, and six settings of TZ.
- 100,000 random keys, pastes and resizes, down to one row or column, with odd Unicode. Nothing panicked.
- 5,000 words beside 12 meanings of 50 forms each, and a pasted page of 10,000 gaps. No step took a second.

### Bug 1: a right answer and the sentence after it are lost if she leaves before Enter
**Input.** "dog" has "Hund". On Write, type `Ich habe einen [dog]Hund und er ist sehr lieb.` Press Ctrl-Q, and start the program again.

**Right answer.** What she typed is still there, or she's warned before it goes. README.md invites her to go on with her sentence in the box, and says "Your diary is saved every second, and when you leave." NOTES.md's rule 7 says that what she typed after a right answer is kept, and rule 6 that a crash costs only the last second or so. The text of an open bracket does survive a hang-up, and NOTES.md says that it survives leaving the screen.

**What it did.** It exits with 0 and says nothing. The page reads `Ich habe einen [dog]`, and `Hund und er ist sehr lieb.` is nowhere in diary.json. The same text is lost on Tab, on Ctrl-C, and on a kill five seconds after her last key. It's also lost with no key at all, if she walks away and the day turns (seen in a test `Session`).

### Bug 2: with many meanings, the box hides what she types and the hint that she has chosen
**Input.** "get" has 30 words, as in the ticket's case 5, each with four days of success. On Write, type `Ich [get]`. Press Up, type `falsch` and press Enter.

**Right answer.** She can see what she's typing, which meaning is chosen, that she was wrong, and the larger hint. NOTES.md says that all the meanings are hinted at, that a miss counts against the one that's chosen with Up and Down, and that after a miss she gets more help.

**What it did.** The box shows the first 18 hints and a `…`, and doesn't scroll. The page, the `Type:` line, the `Hint:` marker and `It isn't "falsch"` are all off the screen. The miss is recorded against the 30th meaning, and nothing on the screen says so. With 16 meanings, the page and `Type:` still fit. With 17, the page and the message about a miss are gone, and with 18 so is `Type:`.

### For the owner to decide
I saw each of these. README.md or NOTES.md allows it, or doesn't rule it out, but it could hurt a user.

1. **Esc, a wrong answer and a try also lose the rest of her sentence.** `Ein [dog]Hunde bellen laut im Park.` with Ctrl-F, and then `Hunde = Hund` on Gaps, leaves `Ein Hunde[dog]`. The try was right, and `bellen laut im Park.` is gone. After `[dog]Hunt bellt laut.` and Enter, the text is shown until her next key.
2. **In Japanese, going on after a right answer is a miss.** "dog" has "犬". `私は[dog]犬が好きです。` and Enter takes two days of success away, and drops the sentence. The rule wants a space or punctuation after the answer, which such a sentence doesn't have. `Hund🙂` is a miss too, and so is Turkish `ışık` for "Işık". All three sit badly with rule 7.
3. **A sync can still lose pages with no message.** An older diary.json that arrives while the program is closed is taken for the diary. One that arrives during a save is saved over, and no other-1 is made.
4. **If the diary's folder is removed while it's open, the dictionary is lost.** The screen says "Not saved", but the folder isn't made again. Quitting prints the pages, and not the words' forms or histories.
5. **One stray key on Gaps costs a word its day.** With "Hund" at two days and `[dog]` open, `x` and Backspace there mean that "Hund" is neither unaided nor a success that day. This is NOTES.md's open question.
6. **Help can shrink without being earned.** A word that's copied from Week is unaided, and a success. Removing a new "Freundin" takes a well-known "Freund" from the whole answer to its length in one step.
7. **A full-width `＝` doesn't teach a form,** though ［ ］ work as brackets. `Hundes＝Hund` goes into the gap whole, and becomes a new word.
