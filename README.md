# Carry the Crowd Surfer

A cooperative game of hidden effort. Friends line up between the back wall and the stage, and the three under the surfer each play a strength card face down against a posted weight. They may only say that they're fresh or tired, and only learn whether the lift held, until the ending turns every card over. After a drop, the crowd throws them water, and a bottle gives whoever drinks it a new card. A line has 3 to 12 players, and the server's roadies can fill it out or cover for someone, so one person can try it alone. The home screen adds up each player's own record, across all of their gigs.

    stet run --watch    # serves it at http://127.0.0.1:8081
    stet test           # runs the tests
    stet prove          # proves the claims

It needs no settings, and the first two need Node 22.15 or later. Sign up with a nickname, host a gig, and share its link or its code. There's no email, so a lost password can't be reset.

A new nickname can't be "You" or a roadie's name. Other look-alikes are allowed, such as "Y0u", or a friend's name with a letter from another alphabet.

NOTES.md has the rules. In the code, start at src/ride.stet, which is the game, and src/access.stet, which says who may see and do what. The page is in site/, and share/ has what both sides use.

## What's proved
A proof covers the calls that return, and says nothing of a panic or of how long a reply takes. Those about saved data take the store's word that it works.

**The game** (src/ride.stet). That a route passes on the seat, card or word that it should is only tested.
- Each lift is carried by three neighbors, one place further along the line than the last.
- A lift holds exactly when its own three cards reach its weight. The surfer then moves one place, and otherwise one life is lost. The game ends at the stage or the third drop.
- The game accepts a card exactly when the lift is waiting for that player and they hold it. That card leaves the hand, and no move but a drink adds a card to any hand.
- The game accepts a drink exactly when the lift is waiting for that player, they haven't drunk in this attempt, and a bottle is left. It adds the next bottle's card to their hand, and changes no other card, no word and no life. Which words a refusal uses is only tested.
- The bottles drunk and the bottles left add up to those that the drops brought, and the third drop brings none. Nobody drinks twice in one attempt.
- A player's view has their real cards, the weights, the surfer's place, the lives, whether each attempt held, the bottles left, and who drank in each attempt.
- Nobody is ever asked to lift with an empty hand.
- Until the game ends, each player may speak once for each attempt. That word is saved and shown as they said it, and nobody else's changes. The words are cleared exactly when the third card settles the attempt.
- Settling records one attempt, with the very card and word of each of its carriers. No move loses a card, puts it down to another player, or makes one up that its player didn't draw from a bottle.

**Secrets** (src/deal.stet, src/secrecy.stet and src/privacy.stet).
- Two deals look the same to you if you hold the same cards and they post the same weights, with the same number of bottles for each drop. Each bottle's card is drawn with the deal and saved sealed, and makes no difference to that. A weight is set by the total of the three cards that were drawn for its lift, so the weights do hint at the hands (see NOTES.md). Which drawn cards go into which hand is only tested.
- Whichever card someone else plays, your view of the game stays the same, unless it changes whether the lift holds. A word tells you only that word, though a roadie chooses its word by its hand, and that can give its card away (see NOTES.md).
- Whichever card someone else gets from a bottle, your view of the game stays the same.
- Whether the game refuses your move, and why, depends only on your own view.
- Until the game ends, the cards affect a gig's page, its list of stragglers, its progress on the home screen and what it adds to your record only through your own view, so none of those gives away a sealed bottle or a drop's best. For someone outside the line, they never affect those. That includes refusals. The rest of the home screen's list, the mutations' replies, and that no mutation copies a card to another row, are only tested.

**The ending** (src/secrecy.stet and src/recap.stet). That the server sends it on unchanged is only tested.
- The cards are revealed exactly when the game has ended, with every attempt, every drink and every unplayed card.
- Each attempt is shown in its turn, with its cards, words, total and waste, and each player with their own cards. The totals split all the strength that was played into carried and wasted.
- Each drink is shown with its attempt and its card, and the unopened bottles are counted. Each drop has a best, and is marked hopeless exactly when that's below its weight. Working out the best is only tested.

**A player's record** (src/secrecy.stet and src/access.stet). Finding each of a player's gigs just once, and adding them up, are only tested.
- What a dealt game adds to your record is worked out for your own seat. It counts each attempt that you carried in once, and no other, with whether it held and your own card.
- Once the game has ended, it also counts those of them that totalled exactly their weight, and all of their waste. Until then it adds nothing to those two figures.

**Every change that's saved,** whether a mutation or a roadie makes it (src/state.stet). These are checked at run time as well. That fair requests are accepted is only tested.
- A spent card never returns. A hand gains only what's newly on record as drunk by its own seat, a card that's face down stays there until it goes on record, and the record of attempts and drinks is never rewritten. Nor are the bottles' cards. A dealt game is never deleted.
- Nobody but the host picks the venue, the surfer or the bottles, moves anyone else in the line, deals, or calls a gig off.
- Nobody starts a gig or an encore once 100 of theirs have been counted from the last 24 hours, and no gig is backdated. Counting them is only tested.
- After the deal, the venue, the surfer, the bottles for each drop, the weights and who stands where stay as they are.
- Nobody is covered for unasked until the gig's timer has run for a minute. The timer is never backdated. That it restarts whenever it should, and that a roadie can then be sent to just those who are holding up the lift, are only tested.
- Nobody comes back twice in one attempt, and during an attempt, a player can only restart the timer with their one return. That each new attempt allows a return again, and that a bystander's leaves the timer alone, are only tested.
- Once the roadies' next turn is set, no player can put it off. That it's set and taken is only tested.
- Nobody sets another person's name, puts them in a line, or turns them into a roadie.

## What's checked on every change
The server saves nothing unless this holds, though it isn't proved.
- A game begins with its gig's deal and number of bottles, and then changes only by one legal move at a time, made by that seat's player or roadie. A roadie's drink and the card that it then plays count as one.

## What's only tested
- No route at all gives away a card. The same game is played twice with other hidden cards, and the replies are compared (src/privacy.tests and src/access.tests). That covers dealt hands in crews of 3, 4 and 12, played cards on a first try, a retry, the last life and the last lift, a drawn card, a hopeless drop, and a roadie that's playing, covering or drinking.
- The routes follow the rules. Whole games of 3 to 7 people, with drinks, wrong moves and restarts, are compared with a plain model after every move, and so is each player's record (src/model.tests).
- Each deal is shuffled and can be won without a drop, and roadies play sensibly.
- A bottle is as likely to hold any card from 4 to 9, and roadies drink just when they should (src/deal.tests and src/water.tests).
- A deal goes ahead only if the line, venue, surfer and bottles are as the host saw them.
- An ending offers its encore exactly when joining would work, and otherwise says why.
- A record covers all of its player's gigs, listed or not, and what a roadie played for them (src/record.tests). Its speed was only measured by hand: about 6 ms for a thousand 12-player games.
- Signing up refuses "You" and every roadie's name.
- Gigs, endings and accounts that older builds saved still work (src/old_data.tests).
- Races, screens that are out of date, lost replies, crashes and restarts.
- Everything on the page. Its figures are compared with a game that was worked out by hand, in src/stacked_deck.tests, and the signed-in screens are measured on a phone, and the game's buttons at 1280 by 800, in src/phone.tests.

## Ready-made parts
The page uses Stet's look, extra/sortable for the line, extra/data_table for the scoreboard and past gigs, and the dialog, toasts, relative time, avatars and icons. The ending's lifts are a list and not a data table, since each is a drawing and their order is the story. It leaves out widgets/shortcuts, since a move can't be undone and a stray key shouldn't make one, and tooltips, since most players are on phones. The bottle is a drawing of its own and not an icon, like the people and the cards, so that it can be full or empty.

## Putting it online
Stet's pages are experimental, and `stet doc KNOWN.pages` lists their known bugs.

Gigs never expire. Someone who hosts 100 from the last 24 hours can't start another. That limits each account, and anyone can still sign up, so many accounts could still fill the server's memory.

For a hosting service, run `stet release --verify --target x86_64-linux-gnu` and then `stet deploy docker`, which adds a Dockerfile and out/backup. Ship everything in out/, and give it these settings. `stet doc DEPLOY BACKUPS` has the rest.
- HOST=0.0.0.0 serves other machines, and PORT is 8080 by default. HOSTS lists the names that people call it by, separated by commas, such as notes.example.com or a router's nas.lan or nas.fritz.box. The server refuses any other, apart from an address or a local name such as localhost.
- STET_BEHIND_PROXY=https says that a proxy in front of it handles TLS. With no proxy, as on a local network, set it to `none`. Passwords and cookies then travel unencrypted.
- DATA is the folder that it saves in, which has to be on a disk that lasts. After the first start, set DATA_THERE=1, so that it won't start empty if that disk is missing. Back it up with `out/backup --from FOLDER --to NEW_FOLDER`, and never with cp.
- CALLS_PER_SECOND limits each player's calls, and is 20 by default.
