// What the scenes share.
import calls { ExportCall }
import server/scenarios { TestClient }
import ./account { joined }
import ./gigs { Bill }
import ./lobby

// A gig, and a client for each person in it, by seat. The first is the host.
pub data Crew { code: Text, players: List<TestClient> }

pub fn lined_up(names: [Str]) -> Crew {
  players = names.map(name => joined(name))
  code = players[0].send(Server.lobby.host())
  for player in players { player.send(Server.lobby.join(code)) }
  Crew { code, players }
}

pub fn Crew.bill(self) -> Bill {
  :lobby(bill) = @players[0].send(Server.gigs.open(@code)) else panic("it isn't in the lobby")
  bill
}

pub fn Crew.names(self) -> List<Text> { @bill().line.map(member => member.name) }

// Returns what the person is told, or none if the call works.
pub fn refusal<T: Owned>(client: TestClient, call: ExportCall<T>) -> Text? {
  _ = client.send(call) catch error { return error.message }
  none
}
