import test_tabs { BrowserTab, css, open_tab }
import server/scenarios { kill, start, wait }
import ./helpers { joined, lined_up, refusal, sign_up_by_form }
import ./main { play_shuffled }
import ./lobby
import ./gigs
import ./hosting

with scenarios, test_tabs

fn line(tab: BrowserTab) -> List<Text> { tab.texts(css(".lineup strong")) }

test "one friend follows the host's link and signs up, and another types the code" {
  play_shuffled(() => {
    ann = joined("Ann").open_tab("/")
    ann.click("Host a gig")
    code = ann.texts(css(".gig-code"))[0]
    expect ann.is_visible("It takes three to carry a surfer, so you need 2 more.")
    expect ann.is_disabled("Deal the cards")
    ann.click("Copy link")
    expect ann.copied() is some(link)
      and link.starts_with("http")
      and link.ends_with("/gigs/{code}")

    bo = open_tab("/gigs/{code}", browser: "Bo's")
    sign_up_by_form(bo, "Bo")
    bo.click("Get in line")

    cy = joined("Cy").open_tab("/")
    cy.type("Gig code", " {code.lower_ascii()}")
    cy.click("Find the gig")
    expect cy.has_text(css("main"), "2 pairs of hands")
    cy.click("Get in line")
    wait(1s)
    expect [ann, bo, cy].all(tab => line(tab) == ["Ann", "Bo", "Cy"])
    expect bo.texts(css(".person .name")) == ["Ann", "You", "Cy"]
    expect ann.is_enabled("Deal the cards") and not bo.is_visible("Deal the cards")
  })
}

test "everyone sees the host's order, venue, surfer and water" {
  play_shuffled(() => {
    crew = lined_up(["Ann", "Bo"])
    (ann, bo) = (crew.tab(0), crew.tab(1))
    ann.click("Add a roadie")
    ann.click("Arena 10 lifts")
    ann.click("Big Lou Brutal")
    expect bo.texts(css(".water [aria-pressed=true]")) == ["2 bottles for each drop"]
    ann.click("1 bottle for each drop")
    ann.press_in("Move Ann", "space")
    ann.press("down")
    ann.press("space")
    wait(1s)
    expect line(ann) == ["Bo", "Ann", "Amp"] and line(bo) == line(ann)
    expect bo.texts(css("[aria-pressed=true]"))
      == ["Arena 10 lifts", "Big Lou Brutal", "1 bottle for each drop"]
    expect bo.is_disabled("Club 7 lifts") and bo.is_disabled("3 bottles for each drop")
  })
}

test "a roadie that's added again goes to the end, while a friend waits and a visitor is invited" {
  play_shuffled(() => {
    crew = lined_up(["Ann", "Bo"])
    (ann, bo) = (crew.tab(0), crew.tab(1))
    for button in ["Add a roadie", "Add a roadie", "Add a roadie", "Remove Fuzz", "Add a roadie"] {
      ann.click(button)
      wait(1s)
    }

    expect line(bo) == ["Ann", "Bo", "Amp", "Gaffer", "Fuzz"]
    expect bo.is_visible("Waiting for Ann to deal.")
    expect open_tab("/gigs/{crew.code}", browser: "Cy's")
      .is_visible("You've been invited to a gig. Sign in, or pick a nickname, to get in line.")
  })
}

test "a friend leaves, the host removes another, and then calls it off" {
  play_shuffled(() => {
    crew = lined_up(["Ann", "Bo", "Cy"])
    (ann, bo, cy) = (crew.tab(0), crew.tab(1), crew.tab(2))
    cy.click("Leave the line")
    wait(1s)
    ann.click("Remove Bo")
    ann.click("Remove")
    wait(1s)
    expect line(ann) == ["Ann"] and cy.is_visible("Get in line")
    expect bo.is_visible("The host has taken you out of this line.")

    ann.click("Call it off")
    ann.click("Yes, call it off")
    wait(1s)
    expect ann.address() == "/"
    expect cy.is_visible("There's no gig with that code. It may have been called off.")
  })
}

test "someone who leaves just as the host removes them is barred, from that gig alone" {
  leaves_before_confirming = each(false, true)
  play_shuffled(() => {
    crew = lined_up(["Ann", "Bo", "Cy", "Di"])
    [ann, bo, cy, _] = crew.players else panic("there are four")
    (tab, code) = (crew.tab(0), crew.code)
    tab.click("Remove Bo")
    if leaves_before_confirming { bo.send(Server.lobby.leave(code)) }
    wait(1s)
    tab.set_network(:late_request(2s))
    tab.click("Remove")
    if not leaves_before_confirming { bo.send(Server.lobby.leave(code)) }
    wait(5s)

    told = "The host has taken you out of this line."
    expect refusal(bo, Server.lobby.join(code)) == told
    tab.close()
    kill()
    start([])
    expect refusal(bo, Server.lobby.join(code)) == told
    expect refusal(bo, Server.lobby.join(ann.send(Server.hosting.host()))) is none

    cy.send(Server.lobby.leave(code))
    cy.send(Server.lobby.join(code))
    expect crew.names() == ["Ann", "Di", "Cy"]
  })
}

test "the host can think better of a removal, and is told if one comes too late" {
  play_shuffled(() => {
    crew = lined_up(["Ann", "Bo", "Cy"])
    crew.players[0].send(Server.lobby.add_roadie(crew.code))
    ann = crew.tab(0)
    for button in ["Remove Amp", "Remove Bo", "Cancel", "Remove Bo"] {
      ann.click(button)
      wait(1s)
    }

    expect crew.names() == ["Ann", "Bo", "Cy"]
    ann.set_network(:late_request(2s))
    ann.click("Remove")
    crew.deal()
    wait(5s)
    expect ann.screen().contains("The cards have already been dealt.")
  })
}

test "a stranger who slips in as the host presses Deal isn't dealt in" {
  play_shuffled(() => {
    (crew, mal) = (lined_up(["Ann", "Bo", "Cy"]), joined("Mal"))
    ann = crew.tab(0)
    ann.set_network(:late_request(3s))
    ann.click("Deal the cards")
    mal.send(Server.lobby.join(crew.code))
    wait(10s)
    expect mal.send(Server.gigs.open(crew.code)) is :lobby(_)
    expect ann.is_visible("The gig has just changed. Take another look, and deal again.")

    ann.set_network(:ok)
    ann.click("Deal the cards")
    expect crew.sight(0).figures.size == 4
  })
}

test "the cards aren't dealt in the old order while the host's move is on its way" {
  play_shuffled(() => {
    crew = lined_up(["Ann", "Bo", "Cy"])
    ann = crew.tab(0)
    ann.press_in("Move Ann", "space")
    ann.press("down")
    ann.set_network(:late_request(3s), only: "/_calls/lobby/move")
    ann.press("space")
    ann.click("Deal the cards")
    wait(10s)
    expect crew.sight(0).seat == 1
  })
}

type Change = join | leave | rejoin | add_roadie | move | remove | venue | surfer | water
type Changes = List<Change> where it.size <= 3

// The host's own changes come from another device. One that's refused just changes nothing.
test "a late deal goes ahead exactly when the gig is as the host saw it" (changes: Changes) {
  set_time_limit(2m)
  play_shuffled(() => {
    (crew, mal) = (lined_up(["Ann", "Bo", "Cy", "Di", "Ed"]), joined("Mal"))
    (ann, bo, code) = (crew.players[0], crew.players[1], crew.code)
    (tab, seen) = (crew.tab(0), crew.bill())
    tab.set_network(:late_request(3s))
    tab.click("Deal the cards")
    for change in changes {
      _ = match change {
        :join => refusal(mal, Server.lobby.join(code))
        :leave => refusal(bo, Server.lobby.leave(code))
        :rejoin => refusal(bo, Server.lobby.join(code))
        :add_roadie => refusal(ann, Server.lobby.add_roadie(code))
        :move => refusal(ann, Server.lobby.move(code, seen.line[0].id, none))
        :remove => refusal(ann, Server.lobby.remove(code, seen.line[2].id))
        :venue => refusal(ann, Server.lobby.choose_venue(code, :arena))
        :surfer => refusal(ann, Server.lobby.choose_surfer(code, :dex))
        :water => refusal(ann, Server.lobby.choose_water(code, 0))
      }
    }

    is_as_seen = crew.bill() == seen
    wait(10s)
    expect (ann.send(Server.gigs.open(code)) is :riding(_, _, _)) == is_as_seen
  })
}

test "a code that's only a space doesn't break the page" {
  play_shuffled(() => {
    bo = joined("Bo").open_tab("/")
    bo.type("Gig code", " ")
    bo.click("Find the gig")
    expect bo.is_visible("Enter the code's letters and numbers.")
  })
}

// Most of these mean something in an address.
const keys = [" ", ".", "/", "%", "?", "#", "\\", "b", "7", "é", "\u{a0}"]

test "whichever two keys are typed as a code, the player is told why it finds no gig" {
  typed = "{keys[each(0..keys.size)]}{keys[each(0..keys.size)]}"
  play_shuffled(() => {
    bo = joined("Bo").open_tab("/")
    bo.type("Gig code", typed)
    bo.click("Find the gig")
    expect bo.is_visible(
      if bo.address() == "/" {
        "Enter the code's letters and numbers."
      } else {
        "There's no gig with that code. It may have been called off."
      }
    )
  })
}
