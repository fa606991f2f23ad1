# Notes

A *gig* is one game, its *crew* are those in its line, and an *attempt* is one try at a lift.

## Rules that always hold
- **A lift** holds exactly when its three cards add up to at least its posted weight, and nothing
  left over helps with the next one. The surfer then moves one place, and otherwise one of three
  lives is lost. The game ends at the stage or at the third drop, and no move is made after that.
- **Cards.** Only the three under the surfer play, each one card from their own hand, which can't be
  taken back. A spent card never returns, even if a new one has its number, and nobody is ever asked
  to lift with an empty hand.
- **Words.** All that a player can say is "fresh" or "tired", once in each attempt.
- **Water.** After the deal, a hand gains a card only when its own player or roadie drinks, and then
  exactly one. Nobody can know that card beforehand, undo the drink, or drink twice in one attempt.
  The bottles drunk and the bottles left add up to those that the drops brought.
- **Secrets.** Until the game ends, nobody, not even the host, is told anything of another's cards,
  dealt or drawn, held or played, beyond the posted weights, how many each holds, who has played,
  the words said, whether each lift held, how many bottles are left, and who drank in each attempt.
  The crew see all of that, the line, and their own cards. Nobody is told a drop's best total before
  the end, or whether it was hopeless.
- **Access.** Nobody is in charge of the site. A visitor can only read the rules, sign up and sign
  in. Anyone who is signed in can host a gig. With a gig's code, they can see who hosts it and how
  many are in line, and can join until the deal, but they see nothing else of it from outside.
- **A record** is shown only to its own player. It counts an attempt once, when the third card is
  down, and only for its three carriers. Perfect and waste wait for the game's ending, even if it
  never comes, since they'd tell a carrier what the other two cards add up to.
- **Other people.** Nobody plays, speaks or drinks for another person, except a roadie who is
  covering for them. Nobody puts another person in a line, renames them, or makes them a roadie.
- **The host** alone orders the line, adds roadies, removes players, picks the venue, the surfer and
  the bottles for each drop, and deals or calls the gig off. After the deal, all of that and the
  weights stay as they are, nobody leaves, and there's no second deal.
- **Removal.** Once the host's removal of someone has succeeded, that person is never in that line
  again, even if they had already left it. Other gigs stay open to them.
- **Stalling.** Nobody comes back twice in one attempt, so nobody restarts its minute twice. No
  player can put off the roadies' turn.
- **Hosting.** No gig is started by someone who already hosts 100 from the last 24 hours, counted
  from when each was hosted. Encores count, and gigs that were called off don't.
- **The hand.** No button ever lies over a card in it, and only a dialog, such as the rules, covers
  it. Pressing one of its buttons twice never makes a second, different move.

## Other rules

### Before the deal
- Signing up refuses "You" and every roadie's name, in any mix of capitals and with any spaces around
  it. An account that already has such a name keeps it, even beside the roadie of that name.
- A code can be typed in either case, and all but its letters and numbers is ignored.
- Whoever joins goes to the stage end of the line. Someone who left can rejoin, and a roadie that was
  removed can be added again.
- The host can still confirm a removal if the person leaves while the question is open. Removing
  them again, or naming nobody real, changes nothing.
- A venue has 6, 9 or 12 places. In a smaller crew, each player runs round to the front once the
  surfer has passed them. A crew that fills the venue stands still, and a larger one stretches it.
- A deal is refused if the line, venue, surfer or bottles aren't what the host's screen showed.
- Each player is dealt a card for every lift that they're under, and two spares. So that every deal
  can be won, a weight is the total of one card from each of its carriers, less the surfer's slack,
  and at least 4.

### Drops and water
- After a drop, the same three try the same weight again.
- The crew start with no water. Each drop that doesn't end the game brings them the 0 to 3 bottles
  that the host picked, which are shared and keep until the end. A new gig has 2 for each drop, and
  one that was saved before there was water has 0. With 0, a dealt game shows nothing of water.
- A carrier who hasn't yet played may drink, which costs no word and changes no timer. It gives them
  an ordinary card from 4 to 9, each equally likely whatever has been dealt or played.
- A drink is refused in the same words whenever playing a card from that hand would be. Otherwise a
  second one gets "You've already had a bottle during this lift.", and failing that, a crew with no
  bottle gets "The crew has no water."

### Roadies and covering
- A roadie knows only what a person in its place would. It speaks only while it's under the surfer,
  and plays after the people who are there with it.
- A roadie whose seat has said "fresh" plays at least a third of the weight, whenever it holds such a
  card, even if the word was its player's. It only chooses that word when it does hold one.
- A roadie drinks only as it's about to play, and then whenever it may, unless its seat has said
  "fresh" in this attempt. It then chooses its card in the same turn, so nobody can speak or come
  back between the two.
- Anyone can always step away, and have a roadie cover for them. Once a lift has waited a minute, any
  of the crew can send a roadie to whoever is holding it up.
- Each person may come back once in each attempt, a retry included, whether or not they're carrying,
  and however they came to be covered. If they still have to play, the minute starts again. Once the
  return is used, their screen says when they can come back, in place of the button. Saying that
  you're back when you're already here doesn't use it, and nor does a return from before they were
  counted.

### The game's screen
- On an upright phone of 360 by 640 or more, a carrier sees the weight, their whole hand and its
  buttons without scrolling, even with twelve cards. In a narrow window, the picture goes below them.
  The top bar scrolls with the page, and messages go under the hand's buttons.
- Each of the hand's moves keeps its own part of one row. With no card to play, "Play" is disabled,
  and says "Card played" or "Not your lift".
- Until 5 seconds after a card is picked or a move is answered, another press where that card or
  button was does nothing, even if it would say the same word for the next lift. A card can still be
  picked, and a press anywhere else ends the wait.
- A spent life is a hollow heart. With forced colors on, a player's own weights keep their rings,
  the current weight is a filled disc, and the ending's bars keep their stripes and marks.

### The ending and the home screen
- Waste is all the strength above the weight in a lift that held, and all the strength in a drop.
  Cards that were never played are shown, but aren't waste.
- The ending shows who drank in each attempt and what they drew, and how many bottles were never
  opened, but not what was in those.
- It gives each drop's best: the total of the strongest card that each carrier held as they played.
  That counts a card drawn in that attempt, but no later one. A best that's below the weight is
  marked "Hopeless".
- The first of the crew to call for an encore hosts it. It's a new gig with the same venue, surfer,
  bottles and roadies, which the others join, or go back to, with one press. While it's dealt or
  full, or if the viewer was removed from it, their ending gives that reason in place of the button,
  and offers to host an ordinary new gig. If a place opens, the button comes back without a reload.
- A record covers all of its player's gigs, however old, and what a covering roadie played for them.
  It gives how many attempts they carried in, how many held, how many totalled exactly their weight,
  the total of their own cards, and all the waste of those attempts. While any is waiting for its
  game to end, the screen says that "Perfect" and "Wasted with you under" leave it out. Someone with
  no attempt sees "You haven't carried anyone yet." in place of the figures.
