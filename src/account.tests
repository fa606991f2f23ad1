import test_tabs { BrowserTab, css, open_tab }
import server/scenarios { TestClient, anonymous, as_user, stored_rows, wait }
import ./helpers { four_friends, joined, lined_up, refusal, shown, sign_up_by_form, signed_in }
import ./lobby
import ./main { play_shuffled }
import ./stacked_deck { play_stacked }

with scenarios

fn sign_in_by_form(tab: BrowserTab, name: Str, password: Str) {
  tab.type("Nickname", name)
  tab.type("Password", password)
  tab.click("Sign in")
}

test "signing in takes the right password, which its owner can change" with test_tabs {
  play_shuffled(() => {
    (_, tab) = (joined("Ann"), open_tab("/account"))
    sign_in_by_form(tab, "Ann", "a-wrong-one")
    expect tab.is_visible("Those details don't match an account.")
    sign_in_by_form(tab, "ann ", "a-password")
    tab.type("Current password", "a-password")
    tab.type("New password", "another-password")
    tab.click("Change password")
    expect tab.is_visible("Your password has been changed.")

    tab.click("Sign out")
    sign_in_by_form(tab, "Ann", "another-password")
    expect tab.is_visible("Hey, Ann")
  })
}

test "a new password hides the game on another device, until its player signs in again"
    with test_tabs {
  play_stacked(() => {
    crew = four_friends()
    ann = crew.tab(0)
    signed_in("Ann").send(Server.account.change_password("a-password", "another-password"))
    wait(40s)
    expect ann.is_visible("Your session has ended.") and ann.title() == "Sign in again"
    expect not ann.is_visible(css(".playing-card"))

    sign_in_by_form(ann, "Ann", "another-password")
    expect ann.address() == "/gigs/{crew.code}"
      and shown(ann, ".hand button") == "1 | 2 | 2 | 5 | 8"
    expect ann.is_visible(css(".playing-card"))
  })
}

test "nobody can sign up under a nickname that's taken" with test_tabs {
  play_shuffled(() => {
    (_, tab) = (joined("Ann"), open_tab("/"))
    sign_up_by_form(tab, each("Ann", "ANN", " Ann "))
    expect tab.is_visible("That nickname is taken. If it's yours, sign in.")
  })
}

test "a nickname can't be blank or over 16 characters" with test_tabs {
  play_shuffled(() => {
    tab = open_tab("/")
    sign_up_by_form(tab, each(" ", "Seventeen letters"))
    expect tab.is_visible("Enter a nickname of up to 16 characters.")
  })
}

const games_name = "The game uses that name. Pick another."

test "nobody can sign up as You or as a roadie" with test_tabs {
  name = each("You", " yOU ", "Amp", "riff")
  play_shuffled(() => {
    tab = open_tab("/")
    sign_up_by_form(tab, name)
    expect tab.is_visible(games_name)

    tab.click("I already have an account")
    sign_in_by_form(tab, name, "a-password")
    expect tab.is_visible("Those details don't match an account.")
  })
}

table Gap  | text: Str {
  no_gap   | ""
  space    | " "
  spaces   | "                "  // enough to make any nickname too long
  tab      | "\t"
  no_break | "\u{a0}"
  wide     | "\u{3000}"
}

// The names come from a full line, so this covers any roadie that's added later.
test "each name that the game gives is refused, whatever its capitals and spaces" (
  capitals: [Bool; 16],
  before: Gap,
  after: Gap,
) {
  set_time_limit(2m)
  play_shuffled(() => {
    crew = lined_up(["Ann"])
    while refusal(crew.players[0], Server.lobby.add_roadie(crew.code)) is none {}
    names = crew.bill().line.map(member => if member.is_you { "You" } else { member.name })
    expect names.size == 12

    for name in names {
      var typed = ""
      for at in 0..name.size {
        letter = name[at..at + 1]
        typed.add(if capitals[at] { letter.upper_ascii() } else { letter.lower_ascii() })
      }

      signing_up = Server.account.sign_up("{before.text}{typed}{after.text}", "a-password")
      expect refusal(anonymous(), signing_up) == games_name
    }

    expect stored_rows("names").size == 1
  })
}

test "a nickname may begin with one of the game's, or look like it" {
  name = each("Young", "Ampere", "Y0u", "Y ou", "\u{410}mp")  // The last has a Cyrillic A.
  play_shuffled(() => { expect joined(name).send(Server.account.my_name()) == name })
}

test "a visitor can read the rules" with test_tabs {
  play_shuffled(() => {
    tab = open_tab("/")
    tab.click("Rules")
    expect tab.has_text(css("dialog"), "A drop costs one of your three lives")
  })
}
