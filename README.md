# Carry the Crowd Surfer

A cooperative game of hidden effort. Friends line up between the back wall and the stage, and the three under the surfer each play a strength card face down against a posted weight. They may only say that they're fresh or tired, and only learn whether the lift held, until the ending turns every card over. After a drop, the crowd throws them water, and a bottle gives whoever drinks it a new card. A line has 3 to 12 players, and the server's roadies can fill it out or cover for someone, so one person can try it alone. The home screen adds up each player's own record, across all of their gigs.

    stet run --watch    # serves it at http://127.0.0.1:8081
    stet test           # runs the tests
    stet prove          # proves the claims

It needs no settings, and the first two need Node 22.15 or later. Sign up with a nickname, host a gig, and share its link or its code. There's no email, so a lost password can't be reset.

A new nickname can't be "You" or a roadie's name. Other look-alikes are allowed, such as "Y0u", or a friend's name with a letter from another alphabet.

NOTES.md has the rules. In the code, start at src/ride.stet, which is the game, and src/access.stet, which says who may see and do what. The page is in site/, and share/ has what both sides use.

## What's proved
An *attempt* is one try at a lift, and your *view* is all that the game tells you while it's under way.

The proofs are about the game's rules and what the server saves. That the server hands the rules the right seat, card or word, accepts every fair request, and sends their answers on unchanged is only tested, and so is the page. A proof says nothing of a panic or of how long a reply takes, and assumes that the store works.

**The game** (src/ride.stet, src/deal.stet and src/secrecy.stet). That a deal follows the host's venue and surfer, and has the right number of lifts and the right weights, is only tested.
- Each lift is carried by three neighbors, one place further along the line than the last.
- A lift holds exactly when its own three cards reach its weight. The surfer then moves one place, and otherwise one life is lost. The game ends when the last lift holds, or at the third drop.
- The rules accept a card exactly when the lift is waiting for that player and they hold it. That card leaves the hand, and only a drink adds a card to any hand.
- The rules accept a drink exactly when the lift is waiting for that player, they haven't drunk in this attempt, and a bottle is left. It adds the next bottle's card to their hand, and changes no other card, no word and no life. The wording of a refusal is only tested.
- The bottles drunk and the bottles left add up to those that the drops brought, and the third drop brings none. Nobody drinks twice in one attempt.
- Your view has your real cards, the weights, the surfer's place, the lives, whether each attempt held, the bottles left, and who drank in each attempt.
- Nobody is ever asked to lift with an empty hand.
- Until the game ends, each player may speak once in each attempt. Everyone's view has that word as they said it, and nobody else's changes. The words are cleared exactly when the attempt's third card is played.
- Each finished attempt is saved once, with the card and word of each of its carriers. No move loses a card, credits it to another player, or makes one up.

**Roadies** (src/roadie.stet).
- A roadie only chooses to say "fresh" when it holds a card of at least a third of the weight. Once its seat has said that, whichever card it chooses is at least a third, if it holds such a card. That it always finds a card, and that three fresh roadies then hold their lift in a real game, are only tested.

**Secrets** (src/deal.stet, src/secrecy.stet and src/privacy.stet). These proofs allow for two hints. The weights are made from the hands, and a roadie chooses its word by the hand that it's playing, so either can give a card away (see NOTES.md).
- A deal tells you nothing of the other hands beyond their sizes and the weights, and nothing of what's in the bottles.
- Whichever card someone else plays, your view stays the same, unless it changes whether the lift holds.
- Whichever card someone else gets from a bottle, your view stays the same.
- When someone speaks, your view gains only that word.
- Whether the rules refuse your move, and why, depends only on your own view.
- Until the game ends, these tell you nothing of the cards beyond your view: the gig's page, its list of who is holding up the lift, its progress on the home screen, and what it adds to your record. So none of them gives away a sealed bottle, or the best that a dropped lift's carriers could have done. They tell someone outside the line nothing of the cards at all.
- It's only tested that no card leaks in any other way, such as by the rest of the home screen, by the server's reply to a move, or by being copied into other saved data.

**The ending** (src/secrecy.stet and src/recap.stet).
- The cards are revealed exactly when the game has ended, with every attempt, every drink and every unplayed card.
- It lists each attempt in its turn, with its cards, words, total and waste, and each player with their own cards. The totals split all the strength that was played into carried and wasted.
- It gives each drink with its attempt and its card, and counts the unopened bottles.
- A drop is marked hopeless exactly when the best that its carriers could have done is below its weight. Working out that best is only tested.

**A player's record** (src/secrecy.stet and src/access.stet). The proofs cover what one game adds to it. Finding each of your gigs just once, and adding them up, are only tested.
- A game adds each finished attempt that you carried in once, and no other, with whether it held and your own card.
- Once the game has ended, it also adds those of them that totalled exactly their weight, and all of their waste. Until then it adds nothing to those two figures.

**Every change that's saved,** whether a player or a roadie makes it (src/state.stet). These are checked at run time as well.
- A spent card never returns, and a hand gains only the card from its own drink. A face-down card can't be taken back. Past attempts, past drinks and the bottles' cards are never rewritten, and a dealt game is never deleted.
- Nobody but the host picks the venue, the surfer or the bottles, moves anyone else in the line, deals, or calls a gig off. That other players can't move themselves is only tested.
- Nobody starts a gig or an encore once 100 of theirs have been counted from the last 24 hours, and no gig is backdated. Counting them is only tested.
- After the deal, the venue, the surfer, the bottles for each drop, the weights and who stands where stay as they are.
- A timer says how long a lift has waited. Nobody else can mark you as away, for a roadie to cover, until it has run for a minute, and it's never backdated. It's only tested that the timer restarts when it should, that only those who are holding up the lift can be marked, and that a roadie never plays for someone who isn't away.
- Nobody comes back twice in one attempt, and coming back is the only way for a player to restart the timer during one. That each new attempt allows a return again, and that a bystander's return leaves the timer alone, are only tested.
- Once the roadies' next turn is set, no player can put it off. That it's set and taken is only tested.
- Nobody sets another person's name, puts them in a line, or turns them into a roadie.
- No bar is ever lifted, and nobody who is barred from a gig gets back into its line.

**Removing someone** (src/lobby.stet).
- Whenever the removal of an account succeeds, that person is out of the line and barred, even if they had already left. That a repeated removal, or one of nobody, changes nothing is only tested.

## What's checked on every change
The server saves nothing unless this holds, though it isn't proved.
- A game begins only as its gig is dealt, and with that gig's number of bottles. It then changes by one legal move at a time, made by that seat's player or by a roadie. A roadie's drink and the card that it then plays count as one move. Which seats the roadies play is only tested.

## What's only tested
- No route at all gives away a card. The same game is played twice with other hidden cards, and the replies are compared (src/privacy.tests and src/access.tests). That covers dealt hands in crews of 3, 4 and 12, played cards on a first try, a retry, the last life and the last lift, a drawn card, a hopeless drop, and a roadie that's playing, covering or drinking.
- The routes follow the rules. Whole games of 3 to 7 people, with drinks, wrong moves and restarts, are compared with a plain model after every move, and so is each player's record (src/model.tests).
- Each deal is shuffled and can be won without a drop, and roadies play sensibly. Three of them never drop a lift in which one said "fresh" and none said "tired", and they have to win a set number of fixed deals with each surfer (src/roadie.tests).
- A bottle is as likely to hold any card from 4 to 9, and roadies drink just when they should (src/deal.tests and src/water.tests).
- A deal goes ahead only if the line, venue, surfer and bottles are as the host saw them.
- An ending offers its encore exactly when joining would work, and otherwise says why.
- A record covers all of its player's gigs, listed or not, and what a roadie played for them (src/record.tests). Its speed was only measured by hand: about 6 ms for a thousand 12-player games.
- Signing up refuses "You" and every roadie's name.
- Gigs, endings and accounts that older builds saved still work (src/old_data.tests).
- Races, screens that are out of date, lost replies, crashes and restarts.
- Everything on the page. Its figures are compared with a game that was worked out by hand, in src/stacked_deck.tests, and the signed-in screens are measured on a phone, and the game's buttons at 1280 by 800, in src/phone.tests.
- A carrier's weight, cards and buttons show whole from 360 by 640 up, with as many as twelve cards, and no button is over a card wherever the page is scrolled to (src/hand_fit.tests). That's measured in Chromium, with text of the usual size.
- A second press where a button of the hand was makes no move, even if the lift or the game has just ended, or a roadie has just taken over (src/second_press.tests).
- With forced colors on, light or dark, spent lives, your weights, the current weight, chosen buttons and the ending's bars are marked by more than color (test/high_contrast.mjs, which `stet test --scripts` runs).

## Ready-made parts
The page uses Stet's look, extra/sortable for the line, extra/data_table for the scoreboard and past gigs, and the dialog, toasts, notices, relative time, avatars and icons. The ending's lifts are a list and not a data table, since each is a drawing and their order is the story. It leaves out widgets/shortcuts, since a move can't be undone and a stray key shouldn't make one, and tooltips, since most players are on phones. The bottle is a drawing of its own and not an icon, like the people and the cards, so that it can be full or empty.

## Putting it online
Stet's pages are experimental, and `stet doc KNOWN.pages` lists their known bugs.

Gigs never expire. Someone who hosts 100 from the last 24 hours can't start another. That limits each account, and anyone can still sign up, so many accounts could still fill the server's memory.

For a hosting service, run `stet release --verify --target x86_64-linux-gnu` and then `stet deploy docker`, which adds a Dockerfile and out/backup. Ship everything in out/, and give it these settings. `stet doc DEPLOY BACKUPS` has the rest.
- HOST=0.0.0.0 serves other machines, and PORT is 8080 by default. HOSTS lists the names that people call it by, separated by commas, such as notes.example.com or a router's nas.lan or nas.fritz.box. The server refuses any other, apart from an address or a local name such as localhost.
- STET_BEHIND_PROXY=https says that a proxy in front of it handles TLS. With no proxy, as on a local network, set it to `none`. Passwords and cookies then travel unencrypted.
- DATA is the folder that it saves in, which has to be on a disk that lasts. After the first start, set DATA_THERE=1, so that it won't start empty if that disk is missing. Back it up with `out/backup --from FOLDER --to NEW_FOLDER`, and never with cp.
- CALLS_PER_SECOND limits each player's calls, and is 20 by default.
