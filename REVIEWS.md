# Reviews

The five bugs below have been fixed. The owner has settled the ten questions: each rule stands, and README.md gives it under Limits.

## 2027-01-09, at e7ae562
I ran the built server, by its calls and in Chromium at phone and desktop sizes. I tried strangers and an admin, double clicks, a deal racing a leave and an ending, a 45-second outage during a guess, a dialog left open while the round moved on, a takeover across a restart, two accounts on one device, and half-written puzzles and guesses. I also tried odd words and names, data from the first release, and 499 rounds with 12 players in three languages, where the slowest read took 74 ms. I found three bugs. None of my tries gave away a secret or lost saved data.

### Bugs, worst first
**1. After "Give me a word", a half-written puzzle is lost when its writer is called away to guess.**
- Input: on "My puzzle", Bo presses "Give me a word" and gets "bell". He types the clues "loan" and "fin". Ann deals a round. Bo follows "Go to the round", passes, and returns by "My puzzle" or by Back.
- Right: the form is as he left it, as it is if he never presses the button. The game itself calls him away, and src/puzzles.tests expects that "a player who is called away to guess finds their puzzle as they left it".
- Seen: all four fields are empty. A notice says "This page has changed, and your text may not have been saved. You had typed: “loan fin”", and the word is nowhere. The form is emptied even if he had typed his own word over the button's.
- Also seen: unsaved edits to a waiting puzzle are dropped, with the same notice, if he returns by "My puzzle". That happens without the button too.

**2. Several players in one game can all be shown as "Sam".**
- Input: "Sam" joins a game. So do accounts named `Sam\u2800` (a blank braille cell), `Sam\uFFFC` (an object placeholder) and `\u202EmaS` (a right-to-left override, then "maS").
- Right: the host can tell them apart. NOTES.md says that no two people in a game are ever shown under the same name, and that invisible characters don't make a name different.
- Seen: nobody gets a number, and Chromium's list of players has four rows that read "Sam". So the host can remove or skip the wrong one. It takes a name that was made for the purpose.

**3. The apostrophe ʼ (U+02BC), which Ukrainian uses, counts as a letter.**
- Right: NOTES.md says that apostrophes make no difference to a guess or a used word, and count as neither typos nor letters. That holds for `'` and `’`.
- Input: Ann sets `м'яч` (ball), with a plain apostrophe. Bo's first guess is its plural `мʼячі`, with U+02BC, and all the second guesses are right. Seen: the host isn't asked, and Ann gets 5 at once. With a plain apostrophe, the same guess waits for a ruling.
- Input: after that round, Bo saves a puzzle with the word `мʼяч`. Seen: it's taken, while `м'яч` is refused as used.
- Input: a guess of `oʼclock` for `o'clock`. Seen: it's only near, so the host can rule against the word itself.

### For the owner to decide
These follow README.md or NOTES.md as written, but could hurt a player.
- **A called-off round's word can be repeated by anyone but its setter.** Ann's "piano" was called off. Bo's "piano" was then taken with no notice, while Ann's own was refused, though nobody had seen it. This is NOTES.md's open question.
- **Some right answers are scored as misses without the host being asked.** First guesses of "donut" for "doughnut", "7" for "seven", "quizzes" for "quiz" and "mice" for "mouse" each gave the setter 5 at once. The host can count them, but only if they notice before the next deal.
- **Whoever has the link can take a game from everyone.** With a 1-minute clock, a newcomer joined, asked for the host, took over 5 minutes later and removed all four players. They could then neither read their past rounds nor join again. You settled that any player may take over, but perhaps not that they may then shut the rest out for good.
- **A host can miss "Is the host there?".** No mail is sent, and the tab's title only has the question on that game's screens. On the list of games, the title stays "Only All Three".
- **A name in another alphabet can pass for another player's.** "Аnn", with a Cyrillic А, joined Ann's game and got no number.

## 2027-01-09, at b08f741
A second review of the same code, which looked where the first didn't. I ran the built server, by its calls and in Chromium, and found two new bugs. None of my tries gave away a secret, got a score wrong by NOTES.md's rules, or caused a panic.
- Accounts: joining from a link, password resets, invitations, staff against admins, disabling a host, a session that ends during a guess, and a real mail relay that refuses some addresses.
- The page: repeated presses on a slow connection, one puzzle on two devices, a deal during an edit, reloads and closed tabs, two games at once, both guesses' clocks run out, markup in names, the longest words on a phone, and dark mode.
- Forty words and guesses in many scripts, and extreme round numbers, codes and ids. The Scores screen of 499 rounds with 12 players opened in half a second.
- Hosting: plain HTTP under a local name, a second server on the same data, which is refused, and a data file cut in half, which loses the later changes with a warning in the log. I couldn't try out/backup, since `stet deploy docker` needs a tool that wasn't installed.

### Bugs, worst first
**1. Pressing "Pass" again on a slow connection throws away the second guess too.**
- Input: Ann and Cy have locked their first guesses. Bo's connection has 0.8 seconds of lag, and his window is 1200 pixels wide. He presses "Pass", and presses the same spot again about a second later, just as the reply comes. That was within a tenth of a second of the third clue appearing.
- Right: only his first guess is passed, since he can't have read the third clue. src/moves.stet means a press for one guess never to land on the next. When the host's skip brings up the second guess under his pointer, the page does stop the press, with "That changed just as you pressed it".
- Seen: both guesses are locked as passes, with no question and no notice. He loses his chance of 2 points, it counts against the setter, and nobody can undo it.
- With no lag, two presses 0.6 seconds apart do the same, while 0.15 or 0.4 seconds apart pass once. At 390 pixels wide the button moved, and my second press missed it.

**2. A Turkish clue with an "i" is shown to the guessers as a different word.**
- Input: Di sets "sabun" (soap), with the clues "kir" (dirt), "su" and "köpük". The guessers' browsers are set to Turkish.
- Right: they can read the clue that she wrote, as "kir" or "KİR". NOTES.md knows that Turkish ı and i are different letters, and the server takes "kir" and "kır" as two different clues.
- Seen: the ring and the pair both say "KIR", which in Turkish is "kır" (countryside). Her spelling is nowhere on the screen. A puzzle with both clues has a pair that reads "KIR + KIR".

**More of the first review's bug 1.** A reload also empties a half-written puzzle if its writer has pressed "Give me a word" or "Copy the link", or has set the clock. What they typed is only quoted in a notice. Without such a press, a reload keeps it.

### For the owner to decide
These follow README.md or NOTES.md as written, but could hurt a player.
- **Leaving costs more than its question says.** It only says "If you join again, you'll get your points back." Bo left and came back, and his waiting puzzle was gone. He left again as the only one with points, and the host ended the game. It then said "Nobody scored", and he couldn't get back in.
- **Players who have left count against the setter.** All four first guesses missed, two guessers left, and both of the others got the word. The setter got nothing.
- **A latecomer can set many rounds in a row.** One who joined four players after 20 rounds, and kept writing puzzles, set the next five while everyone else's waited.
- **ß and ss count as the same, even in two different words.** A first guess of "Masse" (mass) for "Maße" (measurements) got 3 points, and the host couldn't rule against it. "Masse" was then refused as used. The same rule rightly takes "STRASSE" for "Straße".
- **Some ordinary words are refused with "Use one word".** I saw that for Catalan "pel·lícula", Hebrew `ג׳ירפה` with its own apostrophe, and Persian `دانش\u200Cآموز` with its half-space.
