# Notes

## Open questions about the spec
None.

## Rules that must always hold
Who may see what:
- Only a game's players see anything of it. Someone with its invitation code sees its name, its host and how many are playing. The site's staff and admins look after accounts, and see no more of a game than anyone else.
- Nobody sees a puzzle before it's dealt, except the player who wrote it. That goes for a half-written one too, even for whoever signs in next on the same device.
- No guesser sees their missing clue until all first guesses are locked, even if they're the host. A player who isn't in the round, having joined late or sat out, sees no clue until then.
- Nobody sees another's first guess until all first guesses are locked, or another's second guess until all second guesses are.
- Only the setter sees the word until all second guesses are locked. Nobody else can find it out by trying it in a puzzle, or from what they're told of used words.
- Only its writer is told that a waiting puzzle's word is used.
- No two people in a game are ever shown under the same name. Each keeps their name there for good, whoever leaves or comes back.

Who may do what:
- Anyone with an account can start a game, and is its host. Anyone with its latest code can join it, and no other code lets anyone in.
- An account starts at most 50 games in any 24 hours. Ending one or handing it over doesn't free a place, and joining isn't limited.
- Only the host deals, rules on spellings, sets the clock, removes a player, changes the code, hands over hosting or ends the game.
- Nobody but the host cuts a guesser short, by a skip or by calling the round off, before their time is up.
- A player is only sat out by themselves, by the host, by being moved on from, or by being taken over from. Only they can bring themselves back.
- Nobody takes over from a host unless a question has gone unanswered for its whole wait. The wait is fixed when the question is asked, and only the host answers it.
- Nobody writes a puzzle or makes a guess in someone else's name, or in a game that they aren't in. Nobody has two seats in a game, or is put in one by someone else. Nobody deletes a game.

How a round goes:
- A puzzle is one word and three one-word clues, and no two of those are the same.
- A word is only refused or flagged as used if the round that's named, in that same game, had it.
- A refused save leaves the waiting puzzle as it was, and a repeat never holds up a deal.
- A round is dealt only when the one before it has finished, from the puzzle that its setter had waiting.
- No round is dealt after a game's 500th, counting those that were called off. The game can still be ended and read.
- A round's setter and guessers are exactly the players who were in when it was dealt, each once, and there are at least three guessers.
- Every possible pair of clues goes to someone, and still has someone after a skip. Moving on never shows a third clue unless every pair was tried.
- Once a round is dealt, its word, its clues, its clock and who has which pair never change.
- A guess that's locked never changes, and nobody makes a second guess until all first guesses are locked.
- A press that's meant for one guess never locks another.
- Rulings wait until all second guesses are locked, and none is then dropped or owed again.
- A round can't be called off once the first guesses are shown, since the host could then tell how it was going. One that's called off stays as it was.
- The setter scores only if all first guesses miss and more than half of the second guesses are right.
- A guess that's near the word, by its spelling or as a plural, is never scored until the host has ruled on it.
- The word itself always counts. A ruling holds for everyone who used that spelling, in either guess.
- Nobody scores while a ruling is owed, or for a round that was called off.
- A player's total is the sum of what the game's rounds earned them.
- Once the next round is dealt or the game is ended, a round's result never changes.
- Every saved game still opens after an upgrade, and its finished rounds keep their scores.

## Other rules that a player would notice
- A game has up to 12 players, and needs 4 who are in for a round. Someone who joins during a round plays from the next one.
- Whoever joins a game under a name that someone else has had in it, ignoring capitals, is shown with a number, as in "Sam (2)". It's the lowest from 2 that gives a name that nobody has had in that game. Extra spaces and invisible characters don't make a name different, but accents and other alphabets do. The blanks U+2800 and U+FFFC count as invisible.
- A newcomer's name is shown without those two blanks, and without any character that controls the direction of text. A name that a game gave before that rule stays as it is.
- That name is used wherever the game names them, including its past rounds, its invitation and the list of games. Their account's name and their other games don't change.
- In a game that was saved without such names, people are numbered in the order of their first round, and then of their seats. Among those with the same first round, anyone who has left comes last. Someone who left without being in a round isn't known.
- A word has letters or digits, with hyphens or apostrophes inside it if need be, and up to 20 characters in all. The apostrophes are ', ’ and ʼ (U+02BC). A combining accent needs a letter or a digit to sit on, so it can't start a word or follow a hyphen or an apostrophe. Capitals, hyphens and apostrophes make no difference to a guess. Accents do, and are left to the host, as are the capitals of Turkish ı and i.
- Every screen shows a secret word or a clue with the letters and capitals that its writer typed.
- A wrong guess is near if it's within one typo of the word, or within one for every three letters of the longer of the two. So up to 5 letters allow one typo, 6 to 8 allow two, 9 to 11 three, and so on. A typo is a letter that's added, dropped or changed, or two neighbors that are swapped and otherwise left alone.
- It's also near if either it or the word is the other with "es" added, a last "y" turned into "ies", or a last "f" or "fe" turned into "ves".
- Capitals, hyphens and apostrophes count as neither typos nor letters. A guess is near too if it would be with no accents on it or the word, as "eleve" is for "élève".
- Which guesses are the same or near is settled when a round's last second guess is locked, so a later change to these rules leaves its rulings and scores alone. ʼ is still a letter in a round that got that far while it was one.
- A puzzle that was saved while ʼ and a lone accent were letters is dealt and played as it is. An edit has to meet today's rules.
- Each player can have one puzzle waiting, and can edit it or take it back until it's dealt.
- "My puzzle" keeps what a player has typed and not saved, for each game, through a visit to another screen or a reload, whatever else they press. That text doesn't return once the puzzle is saved, taken back or dealt.
- The next setter is whoever has set the fewest rounds, of those who are in and have a puzzle waiting. In a tie, it's whoever joined first.
- Three guessers all get different pairs. With more, the pairs are shared out as evenly as they can be.
- A right first guess earns 3 points and a right second guess 2, which add up. The setter gets 5 or nothing. "Most" means more than half, so two of four isn't enough.
- Nobody is told whether a guess was right until all second guesses are locked, so everyone guesses twice.
- A guesser may pass, which is a miss. "Pass" asks first, saying which guess it's for. A no locks nothing and leaves what they had typed, and the question is withdrawn if the round moves on meanwhile.
- The host may skip a guesser at any time. That's a miss too, and counts among the second guesses even if that player has left. Every pair has to be tried, so the last guesser with a pair can't be skipped on the first guess. The host can call the round off instead.
- A round that's called off shows no more than it did at that moment. Its puzzle is spent, but it doesn't count as the setter's turn.
- The host may count any wrong guess, even their own or one that isn't near, and everyone sees that.
- The host can change a ruling until the next round is dealt or the game is ended.
- A player who leaves or is removed loses their waiting puzzle and drops out of the standings. They get their points back if they join again. If they were guessing, they're awaited until they're skipped or the round is called off. Removing a player changes the invitation code.
- The host can change the code, after confirming, during a round or between rounds until the game has ended. The old code and its link are then refused like any unknown code, and nothing else about the game changes.
- The host has to hand over hosting before leaving.
- A game that was saved with no record of its start doesn't count toward the 50.
- A game goes on until the host ends it, between rounds. Players with equal points share a place. An ended game can be read, and not joined or played.

Used words:
- A word is used once a round of this game has had it as its secret word, whoever set it and whenever it was saved. For its setter that's from the deal. For everyone else, even a latecomer, it's from when all second guesses are locked, which is never if the round is called off.
- Words are the same as they are for a guess, so plurals, other accents and near spellings are different words. Clues and guesses don't use a word up, and a used word can still be either.
- A new or edited puzzle with a used word is refused, even if only its clues changed. The message is beside the secret word, comes before any about a clue, and names the latest round whose word that player may see. What was typed stays in the form.
- If a waiting puzzle's word becomes used, its writer is told the round on "My puzzle", and between rounds on "Play", where there's a link to edit it. If they leave it, it's dealt as usual.
- "Give me a word" doesn't offer a used word. If all of its words are used, it says so and leaves the field alone. It also leaves a word that was typed while its reply was on the way.

Sitting out:
- A player can sit out and come back until the game has ended, and the host can sit anyone out. Everyone sees who is sitting out, and each of the game's screens tells a player that they are.
- It takes effect at the next deal, and changes nothing in the round in play. They then get no pair, their puzzle isn't dealt, and they watch as a latecomer does.
- They keep their seat, their points and their waiting puzzle, which they can still write or edit. A host who sits out still hosts.
- Whoever joins, or joins again after leaving, is in. For someone who still has their seat, the code only leads back to the game.

The clock:
- The host chooses the time for each guess: no clock, 1, 2 or 5 minutes, 1 hour or 24 hours. Everyone sees the choice, which applies from the next deal. A new game has no clock, and nor does one that was saved without.
- The time for first guesses runs from the deal, and for second guesses from when the first ones are shown. Rulings have no clock. Everyone sees it counting down by the server's time, which runs on while the server is stopped.
- Nothing happens by itself when time is up, and a late guess is still taken. From that moment any player can press "Move on", even one who is sitting out or still awaited.
- On first guesses, that skips everyone still awaited if every pair has someone who guessed or passed. Otherwise it calls the round off, and the page asks first. On second guesses, it skips everyone still awaited.
- Either way, those who were awaited now sit out, unless they have left. Someone whose first guess was skipped is still awaited for their second. The host's own skips and callings off sit nobody out.
- These skips and callings off count as the host's do, and the page doesn't say who made one. A press that arrives late never lands on a later guess or round.

A host who has gone:
- Any other player can ask "Is the host there?". Everyone sees the question and the time left on each of the game's screens, and the host also in their list of games and their tab's title.
- The wait is the game's time for each guess, but at least 5 minutes, and 24 hours with no clock. Asking again while the question stands changes nothing, and it stands even if whoever asked has left.
- The host answers by "I'm here" or by handing over, even after the wait, so long as nobody has taken over. Nothing else that they do is an answer, though ending the game ends the question.
- Once the wait is over, the first other player to press "Take over" is the host, which ends the question. If they were sitting out, they still are. The old host stays as a player, sitting out. The round in play goes on, and the new host makes any rulings that are owed.
