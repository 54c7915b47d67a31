# Notes

## Rules that must always hold
Who may see what:
- Only a game's players see anything of it. Someone with its invitation code sees its name, its host and how many are playing. The site's staff and admins see no more of a game than anyone else.
- Until a puzzle is dealt, only its writer sees it or is told that its word is used. That goes for a half-written one too, even for whoever signs in next on the same device.
- Until all first guesses are locked, no guesser sees their missing clue, even if they're the host. A player who isn't in the round sees no clue, and nobody sees another's first guess.
- Until all second guesses are locked, nobody sees another's second guess or learns whether a guess was right, and only the setter sees the word. Nobody else can find it out by trying it in a puzzle, or from what they're told of used words.

Who may do what:
- Anyone with an account can start a game, and is its host. An account starts at most 50 games in any 24 hours, even if it ends them or hands them over.
- Anyone with a game's latest code can join it, and no other code lets anyone in. Nobody has two seats in a game, or is put in one by someone else.
- No two people in a game are ever shown under the same name. Each keeps their name there for good, whoever leaves or comes back.
- Only the host deals, rules on spellings, sets the clock, removes a player, changes the code, hands over hosting or ends the game. Nobody deletes a game.
- Nobody writes a puzzle or makes a guess in someone else's name, or in a game that they aren't in.
- Nobody but the host cuts a guesser short, by a skip or by calling the round off, before their time is up.
- A player is only sat out by themselves, by the host, by being moved on from, or by being taken over from. Only they can bring themselves back.
- Nobody takes over from a host unless a question has gone unanswered for its whole wait. The wait is fixed when the question is asked, and only the host answers it.

How a round goes:
- A puzzle is one word and three one-word clues, and no two of those are the same. A refused save leaves the waiting puzzle as it was.
- A word is only refused or flagged as used if the round that's named, in that same game, had it. A repeat never holds up a deal.
- A round is dealt only when the one before it has finished, from the puzzle that its setter had waiting. None is dealt after a game's 500th, counting those that were called off.
- A round's setter and guessers are exactly the players who were in when it was dealt, each once, and there are at least three guessers.
- Every pair of clues goes to someone, and no skip or "Move on" shows a third clue until every pair has been tried.
- Once a round is dealt, its word, its clues, its clock and who has which pair never change.
- A guess that's locked never changes, and nobody makes a second guess until all first guesses are locked. A press that's meant for one guess never lands on another, or on a later round.
- A round can only be called off until the first guesses are shown, since the host could then tell how it was going. It then stays as it was, shows no more than it did, and earns nobody anything.
- The word itself always counts, and a guess that's near it is never scored until the host has ruled on it. Nobody scores while a ruling is owed.
- Rulings wait until all second guesses are locked, and none is then dropped or owed again. A ruling holds for everyone who used that spelling, in either guess.
- The setter scores only if all first guesses miss and more than half of the second guesses are right.
- A player's total is the sum of what the game's rounds earned them. A round's result is final once the next is dealt or the game is ended.
- Every saved game still opens after an upgrade, and its finished rounds keep their scores.

## Other rules that a player would notice
Joining and leaving:
- Someone who joins during a round plays from the next one.
- The host can change the code, after confirming, at any time until the game has ended, and removing a player changes it too. The old code and its link are then refused like any unknown code.
- A player who leaves or is removed drops out of the standings, and gets their points back if they join again. Being removed erases their waiting puzzle, as leaving does. If they were guessing, they're awaited until they're skipped or the round is called off. The host has to hand over before leaving.
- A game goes on until the host ends it, between rounds. It can then be read, and not joined or played. Players with equal points share a place.

Names:
- A game gives each newcomer their account's name, and uses that wherever it names them, including its past rounds, its invitation and the list of games. It drops the blanks U+2800 and U+FFFC, and any character that controls the direction of text.
- If someone has had that name in the game, it gets the lowest number from 2 that makes it new there, as in "Sam (2)". Capitals, extra spaces, invisible characters and those blanks don't make a name different, but accents and other alphabets do.

Words:
- A word has letters or digits, with hyphens or apostrophes inside it if need be, and up to 20 characters in all. The apostrophes are ', ’ and ʼ (U+02BC). A combining accent can't start a word or follow a hyphen or an apostrophe.
- Capitals, hyphens and apostrophes make no difference to a guess, and count as neither typos nor letters. Accents do make a difference, and are left to the host, as are the capitals of Turkish ı and i. Every screen shows a secret word or a clue as its writer typed it.
- A wrong guess is near if it's within one typo of the word, or within one for every three letters of the longer of the two. So up to 5 letters allow one typo, 6 to 8 allow two, and so on. A typo is a letter that's added, dropped or changed, or two neighbors that are swapped and otherwise left alone.
- It's also near if either it or the word is the other with "es" added, a last "y" turned into "ies", or a last "f" or "fe" turned into "ves". And it's near if it would be with no accents on either, as "eleve" is for "élève".

Puzzles:
- Each player can have one puzzle waiting, and can edit it or take it back until it's dealt.
- "My puzzle" keeps what a player has typed and not saved, for each game, through a visit to another screen or a reload, whatever else they press. That text doesn't return once it's saved or they press "Discard". If a second tab opens the form meanwhile, the text moves there, and the first offers "Continue here".
- A word is used once a round of this game has had it as its secret word. For its setter that's from the deal. For everyone else, even a latecomer, it's from when all second guesses are locked. Words are the same as they are for a guess, and a used word can still be a clue or a guess.
- A new or edited puzzle with a used word is refused, even if only its clues changed. The message is beside the secret word, comes before any about a clue, and names the latest round whose word that player may see. What was typed stays in the form.
- If a waiting puzzle's word becomes used, its writer is told the round on "My puzzle", and between rounds on "Play", where there's a link to edit it.
- "Give me a word" doesn't offer a used word. If all of its words are used, it says so and leaves the field alone. It also leaves a word that was typed while its reply was on the way.

Playing a round:
- The next setter is whoever has set the fewest rounds, of those who are in and have a puzzle waiting. In a tie, it's whoever joined first.
- Three guessers all get different pairs. With more, the pairs are shared out as evenly as they can be.
- A guesser may pass, which is a miss. "Pass" asks first, saying which guess it's for. A no leaves what they had typed, and the question is withdrawn if the round moves on meanwhile.
- The host may skip a guesser at any time, which is a miss too, unless it's the first guess of the last guesser with a pair. Someone whose first guess was skipped is still awaited for their second.
- The host can call a round off instead. Its puzzle is spent, but it doesn't count as the setter's turn.
- The host may count any wrong guess, even their own or one that isn't near, and can change a ruling until the round is final. Everyone sees the rulings.

Sitting out:
- A player can sit out and come back until the game has ended, and the host can sit anyone out. Everyone sees who is sitting out, and each of the game's screens tells a player that they are.
- It takes effect at the next deal. They then get no pair, their puzzle isn't dealt, and they watch as a latecomer does. They keep their seat, their points and their waiting puzzle, which they can still write or edit, and a host still hosts.
- Whoever joins, or joins again after leaving, is in. For someone who still has their seat, the code only leads back to the game.

The clock:
- The host chooses the time for each guess: no clock, 1, 2 or 5 minutes, 1 hour or 24 hours. A new game has no clock. Everyone sees the choice, which applies from the next deal.
- The time for first guesses runs from the deal, and for second guesses from when the first ones are shown. Rulings have no clock. Everyone sees it counting down by the server's time, which runs on while the server is stopped.
- Nothing happens by itself when time is up, and a late guess is still taken. From that moment any player can press "Move on", even one who is sitting out or still awaited.
- "Move on" skips everyone who is awaited. If that would leave a pair untried, it calls the round off instead, and the page asks first. Either counts as the host's would, and the page doesn't say who pressed. But only "Move on" sits out those who were awaited, unless they have left.

A host who has gone:
- Any other player can ask "Is the host there?". Everyone sees the question and the time left on each of the game's screens, and the host also in their list of games and their tab's title.
- The wait is the game's time for each guess, but at least 5 minutes, and 24 hours with no clock. Asking again while the question stands changes nothing, and it stands even if whoever asked has left.
- The host answers by "I'm here" or by handing over, even after the wait, so long as nobody has taken over. Nothing else that they do is an answer, though ending the game ends the question.
- Once the wait is over, the first other player to press "Take over" is the host, even if they go on sitting out, and makes any rulings that are owed. That ends the question, and the old host stays as a player, sitting out.

Old saves:
- A game that was saved with no clock has none, and one with no record of its start doesn't count toward the 50. Its rounds' words are used like any others.
- In a game that was saved without names, people are numbered in the order of their first round, and then of their seats. Among those with the same first round, anyone who has left comes last. Someone who left without being in a round isn't known.
- A round is judged for good by the spelling rules of when its last second guess was locked, so ʼ is still a letter in one that got that far while it was. A puzzle that was saved while ʼ and a lone accent were letters is dealt and played as it is, but an edit has to meet today's rules.
