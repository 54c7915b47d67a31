// The first round that README.md walks a newcomer through. If a step changes here, change it there.
import test_tabs { BrowserTab, css, open_tab }
import server/scenarios
import ./account { join_by_form }
import ./main { play }
import ./screens { lock_in, settle }

with scenarios, test_tabs

fn follows_link(name: Str, link: Str) -> BrowserTab {
  tab = open_tab(link[(link.find_bytes("/join/") else never)..], browser: name)
  join_by_form(tab, name)
  tab.click("Join the game")
  tab
}

test "README.md's example goes as it's shown, from signing up to the scores" {
  set_time_limit(2m)
  play(() => {
    ann = open_tab("/", browser: "Ann")
    join_by_form(ann, "Ann")
    ann.type("Name of the game", "Friday night")
    ann.click("Start a game")
    ann.click("Copy the link")
    link = ann.copied() else never
    (bo, cy, di) = (follows_link("Bo", link), follows_link("Cy", link), follows_link("Di", link))

    di.click("My puzzle")
    di.type("Secret word", "piano")
    di.type("Red clue", "keys")
    di.type("Gold clue", "pedals")
    di.type("Blue clue", "strings")
    di.click("It's ready")
    settle()
    ann.click("Deal round 1")
    settle()

    guessers = [copy ann, copy bo, cy]
    for i, word in ["car", "guitar", "harp"] { lock_in(guessers[i], :first, word) }
    for i, word in ["piano", "paino", "organ"] { lock_in(guessers[i], :second, word) }
    ann.click("Counts")
    settle()
    expect bo.is_visible("Only all three!") and bo.is_visible("5 points for Di")

    bo.click("Scores")
    expect bo.texts(css("tbody tr"))
      == ["Di 1 5 0 0 1", "Ann 2 2 0 1 0", "Bo 2 2 0 1 0", "Cy 4 0 0 0 0"]
  })
}
