# Carry the Crowd Surfer

This is a cooperative game of hidden effort, which 3 to 12 players play in their browsers. They line up between the back wall and the stage, and the three under the surfer each play a strength card face down. If the cards reach the posted weight, the surfer moves one place. If not, the crew lose one of three lives, and the crowd throws them water, which gives whoever drinks it a new card.

Players may only say that they're fresh or tired, and only learn whether the lift held, until the ending turns every card over and adds up the waste. The server's own players, called roadies, can fill out a line or cover for someone, so one person can try it alone. The home screen keeps each player's record across all of their games.

## Your first lift
You need Stet, and Node 22.15 or later. There's nothing to set up, so start the server from this folder:

    stet run --watch

1. Open http://127.0.0.1:8081, and press **I'm new here**.
2. Type the nickname `Ann` and the password `a surfer on eight hands`, and press **Sign up**.
3. Press **Host a gig**. A gig is one game, and friends can join it by its link or its code.
4. Press **Add a roadie** twice, which puts Amp and Fuzz in line, and then press **Deal the cards**.
5. The screen says "Lift 1 of 7", and shows the weight and your nine cards. Every deal is different, so pick a card that's about a third of the weight. If that's a 5, press **Play 5 face down**.
6. The roadies play after you. Within a few seconds, the screen says "It held!" or "Dropped!".

The **Rules** button explains the rest of the game, and NOTES.md has the fine print.

## Known limits
- A gig's link that's pasted into "Gig code", or opened in lower case or with a full stop after it, finds no gig.
- The home screen lists a player's newest 50 gigs, so a game under way falls off it after 50 newer ones. Its link still works.
- Someone who is covered by a roadie is still told "Your lift!".
- An outage counts toward the minute after which the others can send you a roadie.
- The weights are made from the hands, and a roadie chooses its word by its hand, so either can give a card away. Working that out is part of the game.
- A nickname can look like someone else's. "Mary  Ann", with two spaces, can sign up beside "Mary Ann", and so can a name with a letter from another alphabet. "You" is refused, but "Y0u" isn't.
- A 16-character nickname with a space after it is refused.
- Signing up asks for the password just once. There's no email, so a lost password can't be reset.
- With forced colors, the lobby's drag handles and a chosen option's small print can be too faint.
- Gigs never expire. One account can host 100 in 24 hours, but anyone can sign up, so many accounts could fill the server's memory.
- Stet's pages are experimental, and `stet doc KNOWN.pages` lists their known bugs.

## What's proved
`stet prove` proves these of the game's rules and of what the server saves. An *attempt* is one try at a lift, and your *view* is all that the game tells you while it's under way. A proof says nothing of a panic or of how long a reply takes, and assumes that the store works.

- **Lifts.** A lift holds exactly when its own three cards reach its weight. The surfer then moves one place, and otherwise one life is lost. The game ends when the last lift holds, or at the third drop.
- **Cards.** The rules accept a card exactly when the lift is waiting for that player and they hold it. A spent card never returns, and nobody is asked to lift with an empty hand.
- **Words and water.** Each player may speak once in each attempt, and nobody drinks twice in one. Only a drink adds a card to a hand, and the bottles drunk and left add up to those that the drops brought.
- **Secrets.** A deal tells you nothing of the other hands beyond their sizes and the weights, and nothing of what's in the bottles. Whichever card someone else draws or plays, your view stays the same, unless it changes whether the lift holds, and a word adds only itself. Until the game ends, the gig's page, its progress on the home screen and what it adds to your record tell you no more of the cards than your view does.
- **The ending.** The cards are revealed exactly when the game has ended, each with its own player, and all the strength that was played is counted as either carried or wasted.
- **Records.** A game adds each finished attempt once to each of its three carriers' records, and to no other. It adds nothing to "Perfect" or to the waste until it has ended.
- **Roadies.** A roadie only says "fresh" if it holds a card of at least a third of the weight. Once its seat has said that, any card that it chooses is at least a third, if it holds such a card.
- **The host.** Nobody else picks the venue, the surfer or the bottles, moves another player, deals or calls the gig off. After the deal, those choices, the line and the weights stay as they are. A person whom the host removes never gets back into that line.
- **Other players.** Nobody renames you, puts you in a line or turns you into a roadie. Nobody else can mark you as away until the lift's timer has run for a minute. Nobody comes back twice in one attempt, or puts off a turn that's been set for the roadies.

One more rule isn't proved, but is checked before every change is saved. A game begins only as its gig is dealt, and then changes by one legal move at a time, made by that seat's player or by a roadie. A roadie's drink and card count as one move.

## What's only tested
`stet test --scripts` runs the tests, which take several minutes.

- **The server** hands the rules the right seat, card or word, accepts every fair request, and sends the answers on unchanged. Whole games are compared with a plain model after every move (src/model.tests).
- **No card leaks in another way,** such as by the reply to a move. The same game is played twice with other hidden cards, and every route's replies are compared (src/privacy.tests).
- **Each deal** is shuffled, follows the host's choices, has the right weights, and can be won without a drop. A bottle is as likely to hold any card from 4 to 9.
- **Roadies** take their turns, play only the seats that they should, drink at the right times, and win often enough. The timer for sending one restarts when it should, and each new attempt allows another return.
- **The server works out** a drop's best total, a record across all of its gigs, and how many gigs someone has hosted in 24 hours.
- **Accounts, the lobby and encores** follow NOTES.md, and what older builds saved still works (src/old_data.tests).
- **Races and faults** do no harm, including screens that are out of date, lost replies, crashes and restarts.
- **The page** shows the right figures, fits a phone and a laptop, ignores a second press on the hand, and marks lives, weights and choices by more than color. Its layout is measured only in Chromium, with text of the usual size.

## Finding your way in the code
The server is in src/, the page is in site/, and share/ has what both use. Start at src/ride.stet, which is the game, and src/access.stet, which says who may see and do what. AGENTS.md says how to make a change.

A `Gig` is a game's host, line and choices, which its whole crew may know. Its `Ride` has the cards. Some types look alike, but each carries only what its reader may know, so keep them apart.

| Type | What it is | Who gets it |
|-|-|-|
| `Fan` | A person or a roadie in a `Gig`'s line, as it's saved | The server |
| `Member` | A `Fan` for the page, which also says who hosts and which one is you | The crew |
| `Player` | A seat in a `Ride`, with its hand, its face-down card and its word | Only src/ride.stet and src/secrecy.stet |
| `Figure` | A `Player` without the cards: how many they hold, whether they've played, and their word | The crew, in a `Sight`, which is one player's view |
| `Attempt` | A finished try at a lift, with all three cards | The `Ride`, and the rest of the server in a `Reveal` once the game has ended |
| `Outcome` | An `Attempt` with only whether it held, and your own card | Each player, in their `Sight` |
| `Review` | An `Attempt` with its cards face up, its total and its waste | The crew, in the ending's `Recap` |

A seat is a position in the line, so it's the same person's index in a list of any of the first four. A `Record` is what one player's attempts add up to, and the word means nothing else here.

## Ready-made parts
The page uses Stet's look, extra/sortable for the line, extra/data_table for the scoreboard and past gigs, and the dialog, toasts, notices, relative time, avatars and icons. The ending's lifts are a list and not a data table, since each is a drawing and their order is the story. It leaves out widgets/shortcuts, since a move can't be undone and a stray key shouldn't make one, and tooltips, since most players are on phones. The bottle is a drawing of its own and not an icon, like the people and the cards, so that it can be full or empty.

## Putting it online
For a hosting service, run `stet release --verify --target x86_64-linux-gnu` and then `stet deploy docker`, which adds a Dockerfile and out/backup. Ship everything in out/, and give it these settings. `stet doc DEPLOY BACKUPS` has the rest.
- HOST=0.0.0.0 serves other machines, and PORT is 8080 by default. HOSTS lists the names that people call it by, separated by commas, such as notes.example.com or a router's nas.lan or nas.fritz.box. The server refuses any other, apart from an address or a local name such as localhost.
- STET_BEHIND_PROXY=https says that a proxy in front of it handles TLS. With no proxy, as on a local network, set it to `none`. Passwords and cookies then travel unencrypted.
- DATA is the folder that it saves in, which has to be on a disk that lasts. After the first start, set DATA_THERE=1, so that it won't start empty if that disk is missing. Back it up with `out/backup --from FOLDER --to NEW_FOLDER`, and never with cp.
- CALLS_PER_SECOND limits each player's calls, and is 20 by default.
