// What the scenes share.
import calls { ExportCall, Seen }
import test_tabs { BrowserTab, css }
import server/scenarios { TestClient, wait }
import ../share/game { BottlesPerDrop, Strength }
import ../share/sight { Sight }
import ./account { joined }
import ./covering
import ./gigs { Bill }
import ./lobby
import ./playing
import ./hosting

// A gig, and a client for each person in it, by seat. The first is the host.
pub data Crew { code: Text, players: List<TestClient> }

pub fn lined_up(names: [Str]) -> Crew {
  players = names.map(name => joined(name))
  code = players[0].send(Server.hosting.host())
  for player in players { player.send(Server.lobby.join(code)) }
  Crew { code, players }
}

pub fn Crew.bill(self) -> Bill {
  :lobby(bill) = @players[0].send(Server.gigs.open(@code)) else panic("it isn't in the lobby")
  bill
}

pub fn Crew.names(self) -> List<Text> { @bill().line.map(member => member.name) }

// Returns what the person is told, or none if the call works.
pub fn refusal<T: Owned>(client: TestClient, call: ExportCall<T>) -> Text? {
  _ = client.send(call) catch error { return error.message }
  none
}

// With a StackedDeck, this is the game that's set out in stacked_deck.tests.
pub fn four_friends(bottles_per_drop: BottlesPerDrop = 2) -> Crew {
  crew = lined_up(["Ann", "Bo", "Cy", "Di"])
  crew.players[0].send(Server.lobby.choose_venue(crew.code, :basement))
  crew.players[0].send(Server.lobby.choose_water(crew.code, bottles_per_drop))
  crew.deal()
  crew
}

// The call that deals to the gig as it is now.
pub fn Crew.dealing(self) -> ExportCall<()> { Server.playing.deal(Seen.of(@bill())) }

pub fn Crew.deal(self) { @players[0].send(@dealing()) }

pub fn Crew.sight(self, seat: Int) -> Sight {
  :riding(_, sight, _) =
    @players[seat].send(Server.gigs.open(@code)) else panic("it isn't under way")
  sight
}

// The call that plays a card on the lift that's being tried.
pub fn Crew.playing(self, card: Strength) -> ExportCall<()> {
  Server.playing.play_card(@code, @sight(0).outcomes.size, card)
}

pub fn Crew.drinking(self) -> ExportCall<()> {
  Server.playing.drink(@code, @sight(0).outcomes.size)
}

// Has the three under the surfer play these cards.
pub fn Crew.lift(self, cards: [Strength; 3]) {
  sight = @sight(0)
  for at, seat in sight.route[sight.place].carriers { @players[seat].send(@playing(cards[at])) }
}

pub fn Crew.stepping_away(self) -> ExportCall<()> { Server.covering.set_away(@code, true) }

pub fn Crew.coming_back(self) -> ExportCall<()> { Server.covering.set_away(@code, false) }

pub fn Crew.tab(self, seat: Int) -> BrowserTab { @players[seat].open_tab("/gigs/{@code}") }

pub fn play_card(tab: BrowserTab, card: Int) {
  wait(1s)  // The page ignores a click on a button that has only just moved.
  tab.click("Strength {card}")
  tab.click("Play {card} face down")
}

pub fn shown(tab: BrowserTab, selector: Str) -> Text { tab.texts(css(selector)).join(" | ") }
