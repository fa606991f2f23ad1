# Notes

A *gig* is one game, its *crew* are the people in its line, and the *ride* is the surfer's trip from
the back wall to the stage. An *attempt* is one try at a lift.

## Open questions
- Is the same word a "different move" once the lift has changed? It's taken to be, since a word can't
  be taken back. So someone who says "I'm tired" just before a lift ends, and wants to say it for
  the next one too, has to wait 5 seconds or press something else first.

## Rules that always hold
- A lift holds exactly when its three cards add up to at least its posted weight. Nothing left over
  helps with the next one.
- A lift that holds moves the surfer one place. One that doesn't costs one of three lives.
- The game ends at the stage or at the third drop, and nothing is played or said after that.
- Only the three under the surfer play, each one card from their own hand. It can't be taken back.
- A spent card never returns, even if a new one has its number, and nobody is ever asked to lift
  with an empty hand.
- The bottles drunk and the bottles left always add up to those that the drops brought, and nobody
  drinks twice in one attempt.
- After the deal, a hand gains a card only when its own player or roadie drinks, and then exactly
  one. Nobody can know that card beforehand, or undo the drink.
- Until the game ends, nobody is told anything of another's cards, dealt or drawn, held or played,
  beyond the posted weights, how many each holds, who has played, the words said, whether each lift
  held, how many bottles are left, and who drank in each attempt. That goes for the host too.
- Until the game ends, nobody is told a drop's best total, or whether it was hopeless.
- A record never counts an attempt twice, and never for anyone but its three carriers.
- A record's attempts, held and strength spent count at once. Perfect and waste wait for the game's
  ending, even if it never comes, since they'd tell a carrier what the other two cards add up to.
- Each player is shown only their own record.
- All that a player can say is "fresh" or "tired", and each has one word for each attempt.
- Nobody plays, speaks or drinks for another person, except a roadie who is covering for them.
- Nobody puts another person in a line, renames them, or turns them into a roadie.
- Once the host's removal of someone has succeeded, that person is never in that line again.
- Nobody comes back twice in one attempt, so nobody restarts its minute twice.
- No player can put off the roadies' turn.
- No gig is started by someone who already hosts 100 from the last 24 hours.
- Only the host orders the line, picks the venue, the surfer and the bottles for each drop, and
  deals.
- Once the cards are dealt, the line, the weights and the bottles for each drop stay as they are,
  and there's no second deal.
- No button ever lies over a card in a player's hand. Only a dialog, such as the rules, covers it.
- Pressing a button of the hand twice never makes a second, different move.

## Who may do what
- **A visitor** can read the rules, sign up and sign in.
- **Anyone who's signed in** can host a gig, and see their own record. With a gig's code they can
  see who hosts it and how many are in line, and can join until the cards are dealt. They see nothing
  else of it.
- **The crew** see the line, every weight, who has played, what's been said, how many cards each
  holds, whether each lift held, the bottles left, and who drank in each attempt. Each sees their
  own cards, and at the end, everyone's.
- **The host** is one of the crew. Until the deal they can also add roadies, remove players, and
  call the gig off.
- Nobody is in charge of the site.

## Other rules
- Signing up refuses "You" and every roadie's name, in any mix of capitals and with any spaces around
  it. An account that already has such a name keeps it, even beside the roadie of that name.
- A crew has 3 to 12 members, counting roadies.
- A removal bars a person from that gig alone, even if they've already left, and the host can still
  confirm it if they leave while the question is open. Someone who only leaves can rejoin, and a
  roadie can be added again. Removing the same person again, or naming nobody real, changes nothing.
- Whoever joins goes to the stage end of the line, even if they had a place before they left.
- A code can be typed in either case, and all but its letters and numbers is ignored.
- A deal is refused if the line, venue, surfer or bottles aren't what the host's screen showed.
- A venue has 6, 9 or 12 places. In a smaller crew, each player runs round to the front once the
  surfer has passed them. A crew that fills the venue stands still, and a larger one stretches it.
- Nobody runs out of cards. Each is dealt one for every lift that they're under, and two spares.
- So that every deal can be won, a weight is the total of one card from each of its carriers, less
  the surfer's slack, and at least 4.
- The weights may hint at the hands, and a roadie's word may give its card away. Working that out is
  part of the game.
- On an upright phone of 360 by 640 or more, a carrier sees the weight, their whole hand and its
  buttons without scrolling, even with twelve cards. In a narrow window, the picture goes below them.
- During a game the top bar scrolls with the page, and messages go under the hand's buttons.
- Each of the hand's moves keeps its own part of one row. With no card to play, "Play" is disabled,
  and says "Card played" or "Not your lift".
- Until 5 seconds after a card is picked or a move is answered, another press where that card or
  button was does nothing, even if the screen has since put a live button there. A card can still be
  picked, and a press anywhere else ends the wait.
- A spent life is a hollow heart. With forced colors on, a player's own weights keep their rings,
  the current weight is a filled disc, and the ending's bars keep their stripes and marks.
- After a drop, the same three try the same weight again, without the cards that they've just spent.
- The crew start with no water. Each drop that doesn't end the game brings them the 0 to 3 bottles
  that the host picked. Those are the whole crew's, and keep until the game ends.
- A new gig has 2 bottles for each drop. One that was saved before there was water has 0.
- A carrier who hasn't yet played may drink one bottle in each attempt. It gives them an ordinary
  card from 4 to 9, each equally likely whatever has been dealt or played.
- A drink is refused in the same words whenever playing a card from that hand would be. Otherwise a
  second one gets "You've already had a bottle during this lift.", and failing that, a crew with no
  bottle gets "The crew has no water."
- Drinking doesn't use up a word, restart the minute or put off the roadies.
- A game with 0 bottles for each drop shows nothing of water after the deal. The Rules screen is the
  same for every game, so it still explains it.
- The ending shows who drank in each attempt and what they drew, and how many bottles were never
  opened, but not what was in those.
- The ending gives each drop's best: the total of the strongest card that each carrier held as they
  played. That counts a card drawn in that attempt, but no later one. A best that's below the weight
  is marked "Hopeless". Endings that were saved before there was water show this too.
- Waste is all the strength above the weight in a lift that held, and all the strength in a drop.
  Cards that were never played are shown, but aren't waste.
- A roadie knows only what a person in its place would. It speaks only while it's under the surfer,
  and plays after the people who are there with it.
- A roadie whose seat has said "fresh" plays at least a third of the weight, whenever it holds such a
  card, even if the word was its player's. It only chooses that word when it does hold one, so a lift
  holds when three roadies have each chosen it.
- A roadie, even one that's covering, drinks only as it's about to play, and then whenever it may,
  unless its seat has said "fresh" in this attempt. It chooses its card afterwards. The drink and
  the card are one turn, so nobody can speak or come back between them.
- After the deal nobody can leave, but anyone can have a roadie cover for them, and come back later.
  Once a lift has waited a minute, any of the crew can send a roadie to whoever is holding it up.
  That minute starts again when someone comes back who still has to play in that lift.
- Stepping away is always allowed. Each person may come back once in each attempt, a retry included,
  whether or not they're carrying, and whether they stepped away or were sent a roadie. After that,
  their screen says when they can, in place of the button. Saying that you're back when you're
  already here isn't a return.
- In a gig that was saved before returns were counted, those already made don't count.
- An outage counts toward the minute.
- At the end, the first of the crew to call for an encore hosts it. It's a new gig with the same
  venue, surfer, bottles and roadies, which the others can join with one press.
- If the encore is dealt or full, or the viewer was removed from it, their ending gives that reason in
  place of the button, and offers to host an ordinary new gig. If a place opens, the button comes
  back without a reload. Anyone who's already in the encore is led to it.
- A gig counts toward its host's 100 until it's 24 hours old, from when it was hosted and not when it
  was dealt. Encores count, and gigs that were called off don't. Joining and playing aren't limited,
  and no gig expires.
- The home screen lists a player's newest 50 gigs. Older ones still open by their links.
- The home screen also has the player's record, which covers every attempt that they carried in, in
  all of their gigs, however old. It gives how many there were, how many held, how many totalled
  exactly their weight, the total of their own cards, and the total waste. Each of an attempt's three
  carriers counts all of its waste, and what a covering roadie played counts as the player's.
- An attempt joins the record when its third card is down. While any is waiting for its game to end,
  the screen says that "Perfect" and "Wasted with you under" leave it out.
- Someone with no attempt sees "You haven't carried anyone yet." in place of the figures.
