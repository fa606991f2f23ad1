import test_tabs { BrowserTab, css }
import server/scenarios { wait }
import ./account { joined }
import ./covering
import ./helpers { lined_up }
import ./hosting
import ./stacked_deck { play }
import ./lobby

with scenarios, test_tabs

fn check_fit(tab: BrowserTab, screen: Str, edit too_wide: List<Text>) {
  if tab.overflows_horizontally(css("html, main, .card")) { too_wide.push(screen) }
}

test "every screen fits a phone, with the widest nicknames" {
  set_time_limit(2m)
  play(() => {
    crew = lined_up(["WWWWWWWWWWWWWWWW", "MWWWWWWWWWWWWWWW", "MMWWWWWWWWWWWWWW"])
    (tab, stranger) = (crew.tab(0), joined("Mal").open_tab("/gigs/{crew.code}"))
    for phone in [tab, stranger] { phone.resize(360, 800) }
    var too_wide = List<Text>()
    check_fit(stranger, "invitation", edit too_wide)
    check_fit(tab, "lobby", edit too_wide)
    stranger.close()

    crew.deal()
    wait(65s)
    check_fit(tab, "ride, with stragglers", edit too_wide)

    for player in crew.players { player.send(Server.covering.set_away(crew.code, true)) }
    wait(1m)
    encore = crew.players[1].send(Server.hosting.encore(crew.code))
    wait(1s)
    check_fit(tab, "ending", edit too_wide)

    for _ in 0..11 { crew.players[1].send(Server.lobby.add_roadie(encore)) }
    wait(2s)
    expect tab.is_visible("The line is full.")
    check_fit(tab, "ending, with a closed encore", edit too_wide)

    for address in ["/", "/account"] {
      tab.visit(address)
      check_fit(tab, address, edit too_wide)
    }

    expect too_wide == []
  })
}
