// Whether each screen fits a phone or a laptop, measured in Chromium. The hand has hand_fit.tests.
import test_tabs { BrowserTab, css }
import server/scenarios { wait }
import ./helpers { four_friends, joined, lined_up, shown, shows_whole }
import ./hosting
import ./known_games { lose_fifty_encores, win_with_water }
import ./main { play_shuffled }
import ./stacked_deck { play_stacked }
import ./lobby

with scenarios, test_tabs

fn check_fit(tab: BrowserTab, screen: Str, edit too_wide: List<Text>) {
  if tab.overflows_horizontally(css("html, main, .card")) { too_wide.push(screen) }
}

test "every screen fits a phone, with the widest nicknames" {
  set_time_limit(2m)
  play_stacked(() => {
    crew = lined_up(["WWWWWWWWWWWWWWWW", "MWWWWWWWWWWWWWWW", "MMWWWWWWWWWWWWWW"])
    (tab, stranger) = (crew.tab(0), joined("Mal").open_tab("/gigs/{crew.code}"))
    for phone in [tab, stranger] { phone.resize(360, 800) }
    var too_wide = List<Text>()
    check_fit(stranger, "invitation", edit too_wide)
    check_fit(tab, "lobby", edit too_wide)
    stranger.close()

    crew.deal()
    wait(65s)
    check_fit(tab, "ride, with stragglers", edit too_wide)

    crew.lift([1, 1, 1])
    for player in crew.players[..2] { player.send(crew.drinking()) }
    wait(5s)
    check_fit(tab, "ride, with drinks", edit too_wide)
    crew.lift([2, 2, 2])
    wait(5s)
    check_fit(tab, "ride, with earlier drinks", edit too_wide)

    for player in crew.players { player.send(crew.stepping_away()) }
    wait(1m)
    encore = crew.players[1].send(Server.hosting.encore(crew.code))
    wait(1s)
    check_fit(tab, "ending", edit too_wide)

    for _ in 0..11 { crew.players[1].send(Server.lobby.add_roadie(encore)) }
    wait(2s)
    expect tab.is_visible("The line is full.")
    check_fit(tab, "ending, with a closed encore", edit too_wide)

    for address in ["/", "/account"] {
      tab.visit(address)
      check_fit(tab, address, edit too_wide)
    }

    expect too_wide == []
  })
}

test "every button shows whole on a laptop, with a full line and three stragglers" {
  set_time_limit(2m)
  play_stacked(() => {
    crew = lined_up(["Annabel Lee", "Bartholomew", "Cyrus the Great", "Di"])
    for _ in 0..8 { crew.players[0].send(Server.lobby.add_roadie(crew.code)) }
    crew.deal()
    crew.lift([1, 1, 1])
    wait(65s)
    di = crew.tab(3)
    di.resize(1280, 800)
    expect di.count(css(".alert button")) == 3 and shows_whole(di, "button", 1280, 800)
  })
}

test "a host on a phone can reach the button that removes someone with a wide name" {
  play_shuffled(() => {
    wide = "W".repeat(16)
    ann = lined_up(["Ann", wide]).tab(0)
    ann.resize(360, 800)
    button = ann.bounding_box("Remove {wide}")
    expect button.x + button.width <= 360.0
  })
}

test "a long record fits a phone" {
  set_time_limit(2m)
  play_stacked(() => {
    crew = four_friends()
    win_with_water(crew)
    lose_fifty_encores(crew)
    ann = crew.players[0].open_tab("/")
    ann.resize(360, 800)
    expect shown(ann, ".stats dd") == "154 | 3 | 1 | 266 | 867"
    expect not ann.overflows_horizontally(css("html, main, .stats, .stats div"))
  })
}

test "the rules open at their start on a short phone" {
  set_time_limit(2m)
  play_stacked(() => {
    ann = joined("Ann").open_tab("/")
    ann.resize(360, 600)
    ann.click("Rules")
    expect ann.bounding_box(css("dialog h2")).y > 0.0
  })
}
