// What the scenes share.
import calls { ExportCall, Seen }
import test_tabs { BrowserTab, css }
import server/scenarios { TestClient, anonymous, as_user, wait }
import ../share/game { BottlesPerDrop, Strength }
import ../share/sight { Sight }
import ./account
import ./covering
import ./gigs { Bill, GigPage }
import ./hosting
import ./lobby
import ./my_gigs
import ./playing
import ./recap { Recap }

// ## People

// Signs someone up, and returns their client.
pub fn joined(name: Str) -> TestClient {
  as_user(name).with_login(anonymous().post_call(Server.account.sign_up(name, "a-password")))
}

pub fn signed_in(name: Str) -> TestClient {
  as_user(name).with_login(anonymous().post_call(Server.account.sign_in(name, "a-password")))
}

// Returns what the person is told, or none if the call works.
pub fn refusal<T: Owned>(client: TestClient, call: ExportCall<T>) -> Text? {
  _ = client.send(call) catch error { return error.message }
  none
}

// ## A crew

// A gig, and a client for each person in it, by seat. The first is the host.
pub data Crew { code: Text, players: List<TestClient> }

pub fn lined_up(names: [Str]) -> Crew {
  players = names.map(name => joined(name))
  code = players[0].send(Server.hosting.host())
  for player in players { player.send(Server.lobby.join(code)) }
  Crew { code, players }
}

// In `play_stacked`, this is the game that's set out in stacked_deck.tests.
pub fn four_friends(bottles_per_drop: BottlesPerDrop = 2) -> Crew {
  crew = lined_up(["Ann", "Bo", "Cy", "Di"])
  crew.players[0].send(Server.lobby.choose_venue(crew.code, :basement))
  crew.players[0].send(Server.lobby.choose_water(crew.code, bottles_per_drop))
  crew.deal()
  crew
}

// The same line in the encore of a gig that has ended, once that's been dealt.
pub fn Crew.encore(self) -> Crew {
  codes = @players.map(player => player.send(Server.hosting.encore(@code)))
  next = Crew { ..self, code: codes[0] }
  next.deal()
  next
}

// ## What the server tells them

pub fn Crew.page(self, seat: Int) -> GigPage { @players[seat].send(Server.gigs.open(@code)) }

pub fn Crew.bill(self) -> Bill {
  :lobby(bill) = @page(0) else panic("it isn't in the lobby")
  bill
}

pub fn Crew.names(self) -> List<Text> { @bill().line.map(member => member.name) }

pub fn Crew.sight(self, seat: Int) -> Sight {
  :riding(_, sight, _) = @page(seat) else panic("it isn't under way")
  sight
}

// The ending, as the host gets it.
pub data Ending { bill: Bill, sight: Sight, recap: Recap }

pub fn Crew.ending(self) -> Ending {
  :ended(bill, sight, recap, _) = @page(0) else panic("it hasn't ended")
  Ending { bill, sight, recap }
}

// A player's record in all of their gigs, as attempts, held, perfect, spent and wasted.
pub fn Crew.record(self, seat: Int) -> [Int; 5] {
  own = @players[seat].send(Server.my_gigs.record())
  [own.attempts, own.held, own.perfect, own.spent, own.wasted]
}

// ## What they do

// The call that deals to the gig as it is now.
pub fn Crew.dealing(self) -> ExportCall<()> { Server.playing.deal(Seen.of(@bill())) }

pub fn Crew.deal(self) { @players[0].send(@dealing()) }

// The call that plays a card on the lift that's being tried.
pub fn Crew.playing(self, card: Strength) -> ExportCall<()> {
  Server.playing.play_card(@code, @sight(0).outcomes.size, card)
}

pub fn Crew.drinking(self) -> ExportCall<()> {
  Server.playing.drink(@code, @sight(0).outcomes.size)
}

// Has the three under the surfer play these cards.
pub fn Crew.lift(self, cards: [Strength; 3]) {
  sight = @sight(0)
  for at, seat in sight.route[sight.place].carriers { @players[seat].send(@playing(cards[at])) }
}

pub fn Crew.stepping_away(self) -> ExportCall<()> { Server.covering.set_away(@code, true) }

pub fn Crew.coming_back(self) -> ExportCall<()> { Server.covering.set_away(@code, false) }

// ## In a browser

pub fn Crew.tab(self, seat: Int) -> BrowserTab { @players[seat].open_tab("/gigs/{@code}") }

pub fn sign_up_by_form(tab: BrowserTab, name: Str) {
  tab.click("I'm new here")
  tab.type("Nickname", name)
  tab.type("Password", "a-password")
  tab.click("Sign up")
}

pub fn play_card(tab: BrowserTab, card: Int) {
  wait(1s)  // The page ignores a click on a button that has only just moved.
  tab.click("Strength {card}")
  tab.click("Play {card} face down")
}

pub fn shown(tab: BrowserTab, selector: Str) -> Text { tab.texts(css(selector)).join(" | ") }

pub fn shows_water(tab: BrowserTab) -> Bool {
  screen = tab.screen().lower_ascii()
  tab.count(css(".bottle")) > 0
    or ["water", "bottle", "drink", "drank"].any(it => screen.contains(it))
}

// Whether these are all whole and apart, in a window of this size that hasn't been scrolled.
pub fn shows_whole(tab: BrowserTab, selector: Str, width: Int, height: Int) -> Bool {
  boxes = tab.bounding_boxes(css(selector))
  tab.bounding_box(css("html")).y == 0.0 and boxes.all(box => {
    0.0 <= box.x <= F64(width) - box.width
      and 0.0 <= box.y <= F64(height) - box.height
      and boxes.count(it => it.overlaps(box)) == 1
  })
}
