# Reviews

## 2027-01-08, at 50f9b9b
Two bugs, and neither loses data or gives away a card. Nothing wrong was found in the record.

### What was tried
- On the built server, 1,025 games of 3 to 12 players, 48 at a time, with drinks, words and roadies.
  The server was killed four times, and lost calls were sent again. Every ending, and the records of
  all 14 players, matched figures that were worked out separately. A record of 1,025 gigs took 10 ms.
- 900 games that roadies played out, a stranger's and a visitor's calls, 37 odd nicknames, and the
  limit of 100 gigs.
- In Chromium, three home screens with that long record, on a busy server. They kept up, and
  signing out in one cleared them all.
- In scenes: double presses, late, lost and repeated requests, outages, a hidden tab, random clicks,
  and pictures of a 360 by 640 phone with the largest hand and the widest names.

### Bugs
**1. Three roadies who all say "fresh" can throw away an easy lift, and the game.**
- Input: three in the Basement with Pixie, each holding 1 2 2 5 7 8, against weights of 17, 8, 8 and
  8. All three step away. To deal that, take `usual_draw()`, and set `for_lifts` to begin with
  [7, 7, 7] and three of [8, 2, 2], and the first three `spares` to [1, 5].
- Right: the lifts hold. Each roadie has a card well above a third of the weight, has said so, and
  has heard the other two say so. README.md says that roadies play sensibly.
- Seen: all say "fresh" and play 5, 5, 5 against 17. At the next lift they say it again and play
  2, 2, 2 against 8, and then do the same on the last life. They lose, each still holding an 8.
- It's common with real deals. In 900 games of four roadies in the Club, three who all said "fresh"
  dropped 158 of 989 attempts. Three who said nothing dropped 92 of 939, and with one or two "fresh"
  and no "tired", they dropped none of 2,391. It cost a life in 95 of the 300 games with Pixie. It
  takes three roadies side by side, as when one person plays with three or more.

**2. Someone who leaves just as the host removes them can rejoin.**
- Input: Ann presses "Remove Bo" and confirms. Bo leaves the line before her request arrives, as with
  `:late_request(2s)`. Then Bo joins again. On the built server, that's `lobby/leave` by Bo,
  `lobby/remove` by Ann, and `lobby/join` by Bo.
- Right: Bo is refused, or else Ann is told that he wasn't removed. Her dialog said "They won't be
  able to rejoin this gig.", and NOTES.md has the same rule.
- Seen: her removal succeeds with no message, and Bo is back in line. If he leaves earlier, while
  her dialog is open, she's told that the page changed, but has no way to bar him until he returns.

### For the owner to decide
README.md or NOTES.md names each of these gaps, apart from the last two.
- **A game that's under way can fall off the home screen.** Bo has one waiting for his card, and then
  plays 50 others. His home says "You aren't in a line.", and below it, that his record leaves out
  1 attempt "for now". Only the game's link or code can get him back to it, so those figures may wait
  for good. Should "On now" list every gig that's on?
- **A roadie's word can name its card,** even when it's covering, and the card is a person's. When
  just one of three roadies said "fresh" under a weight of 20 or more, it played a 9 all 184 times.
  That came up in 3% of the games with Pixie, 17% with Dex and 35% with Big Lou.
- **A weight can name three cards.** Pixie's 23 means that each carrier was dealt a 9. It was posted
  in 6 of 300 deals in the Club.
- **An outage counts toward the minute.** After one of 61 seconds, Bo could send a roadie to Ann as
  soon as the server was back, though she'd had no chance to play.
- **A friend's name can be copied with no foreign letter.** "Mary  Ann", with two spaces, can sign up
  beside "Mary Ann", and a browser draws two spaces as one. A full-width "Ｙｏｕ" is accepted too.
- **Signing up is cheap.** One script on the loopback address made 300 accounts and 30,000 gigs in
  12 seconds. That took 37 MB, and gigs never expire.
- **Someone who is covered is still told "Your lift!",** in the tab's title and on the home screen,
  even when they've used their return and can't play.
- **A 16-character nickname with a space after it is refused** as too long, as "Bartholomew Cubb " is.
  A shorter one just loses the space, which phones often add.

## 2027-01-08, at 81a2b47
Two small bugs, both on the page. Neither loses data or gives away a card. The code hasn't changed
since the review above, so its two bugs are still open.

### What was tried
- In Chromium, with the built server and its usual limits: twelve phones with odd nicknames played a
  whole game by touch, all called for an encore at once, and played that.
- Small and sideways phones, high contrast, a game by keyboard alone, dragging the line while people
  left and joined, sorting past gigs as one arrived, and pressing a button just as someone else moved.
- Two people sharing a browser, Back after signing out, a password changed during a game, and plain
  HTTP under a name such as nas.lan, where "Copy link" works.
- An upgrade from 1f572d6 to a release build, with tabs open and roadies playing. The games carried
  on, a deal from an old page was told to reload, and the old build then refused the newer data.
- A store that was cut short, damaged, missing, reached by a link or opened by a second server. Each
  time the server had all its data, refused to start, or logged what it had dropped.
- One account hosting and calling off in a loop. It was stopped at 100,000 calls and 35 MB, and
  another player wasn't affected.
- 600 games of one truthful player and two roadies. In none of the 60 losses could the roadies have
  saved the last attempt with stronger cards.
- Not tried: `stet deploy docker`, and so out/backup. The tool that writes them wasn't installed.

### Bugs
**1. Pressing "Play" again says "I'm tired".**
- Input: in a window of 1280 by 800, Ann picks her best card and clicks "Play 9 face down", while the
  other two carriers have yet to play. Her connection takes 0.8 seconds, so a second after her click,
  she clicks again without moving the mouse.
- Right: she plays the 9 and says nothing. A word is all that a player can tell the others, it can't
  be taken back, and she didn't choose one.
- Seen: the crew are told that she's tired, which uses up her word, and roadies choose their cards by
  it. On a fast connection, a second click after 0.6 seconds does the same. If hers was the third
  card and she isn't in the next lift, the word goes to that lift. It also happens on a 360 by 640
  phone that's scrolled to the top. A quick double click is safe.

**2. In high contrast, a crew on its last life is shown three lives.**
- Input: turn on forced colors, as Windows' contrast themes do, and drop the surfer twice. It was seen
  with Chromium's `forced-colors: active`, both light and dark.
- Right: one heart differs from the other two, as it does in the usual colors.
- Seen: three identical full hearts, and no number beside them. "Posted weights" also says "Yours are
  ringed.", but none has a ring, and the current one isn't marked.

### For the owner to decide
- **A mistyped password costs the account, and its record.** README.md says that there's no reset.
  Signing up asks for the password just once, and a session ends 30 days after signing in, however
  much it's used. So the player may only find out a month later. Should the form ask twice?
- **A gig that's on can be said not to exist.** Paste the link from "Copy link" into "Gig code", or
  open it with its code in lower case or a full stop after it. Each gives "There's no gig with that
  code. It may have been called off." NOTES.md only promises to tidy a code that's typed by itself.
