# Carry the Crowd Surfer

A cooperative game of hidden effort. Friends line up between the back wall and the stage, and the three under the surfer each play a strength card face down against a posted weight. They may only say that they're fresh or tired, and only learn whether the lift held, until the ending turns every card over. A line has 3 to 12 players, and the server's roadies can fill it out or cover for someone, so one person can try it alone.

    stet run --watch    # serves it at http://127.0.0.1:8081
    stet test           # runs the tests
    stet prove          # proves the claims

It needs no settings, and the first two need Node 22.15 or later. Sign up with a nickname, host a gig, and share its link or its code. There's no email, so a lost password can't be reset.

NOTES.md has the rules. In the code, start at src/ride.stet, which is the game, and src/access.stet, which says who may see and do what. The page is in site/, and share/ has what both sides use.

## What's proved
- A lift holds exactly when its own three cards reach its weight. The surfer then moves one place, and otherwise one life is lost. The game ends at the stage or the third drop. (src/ride.stet)
- The game accepts a card exactly when the lift is waiting for that player and they hold it. That card leaves the hand, and no move adds a card to any hand.
- Nobody is ever asked to lift with an empty hand.
- Whichever card someone else plays, your view of the game is the same, unless it changes whether the lift holds. The full list of cards is available exactly when the game has ended. (src/secrecy.stet) That the server sends nothing more than these is only tested.
- The ending's totals split all the strength that was played into carried and wasted. Its figures for each lift and each player are only tested.
- No mutation lets anyone but the host pick the venue or the surfer, deal, or call a gig off. None changes the venue, the surfer, or who stands where after the deal. (src/state.stet)

## What's checked on every change
The server saves nothing unless these hold, though they aren't proved.
- A game is dealt once, and then changes only by one legal move at a time, made by that seat's player or roadie.
- Only the host moves anyone else in the line.
- Nobody is covered for unasked until a lift has waited a minute.

## What's only tested
- No route gives away a card. The same game is played twice with one card changed, and everyone else's replies are compared.
- Every deal can be won without a drop, and roadies play sensibly.
- Each player speaks at most once for each attempt.
- Races, screens that are out of date, lost replies, crashes and restarts.
- Everything on the page. Its figures are compared with a game that was worked out by hand, in src/stacked_deck.tests.

## Ready-made parts
The page uses Stet's look, extra/sortable for the line, extra/data_table for the scoreboard and past gigs, and the dialog, toasts, relative time, avatars and icons. The ending's lifts are a list and not a data table, since each is a drawing and their order is the story. It leaves out widgets/shortcuts, since a move can't be undone and a stray key shouldn't make one, and tooltips, since most players are on phones.

## Putting it online
Stet's pages are experimental, and `stet doc KNOWN.pages` lists their known bugs.

For a hosting service, run `stet release --verify --target x86_64-linux-gnu` and then `stet deploy docker`, which adds a Dockerfile and out/backup. Ship everything in out/, and give it these settings. `stet doc DEPLOY BACKUPS` has the rest.
- HOST=0.0.0.0 serves other machines, and PORT is 8080 by default. HOSTS lists the names that people call it by, separated by commas, such as notes.example.com or a router's nas.lan or nas.fritz.box. The server refuses any other, apart from an address or a local name such as localhost.
- STET_BEHIND_PROXY=https says that a proxy in front of it handles TLS. With no proxy, as on a local network, set it to `none`. Passwords and cookies then travel unencrypted.
- DATA is the folder that it saves in, which has to be on a disk that lasts. After the first start, set DATA_THERE=1, so that it won't start empty if that disk is missing. Back it up with `out/backup --from FOLDER --to NEW_FOLDER`, and never with cp.
- CALLS_PER_SECOND limits each player's calls, and is 20 by default.
