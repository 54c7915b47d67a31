import test_tabs { css, open_tab }
import server/scenarios
import ./account { join_by_form, joined }
import ./main { play }

test "a newcomer starts games, and sees only their own, newest first" with scenarios, test_tabs {
  play(() => {
    _ = joined("bo").send(Server.games.start("Bo's game"))
    tab = open_tab("/")
    join_by_form(tab, "ann")
    expect tab.has_text(css(".empty"), "No games yet.")
    for title in ["Friday", "Sunday"] {
      tab.type("Name of the game", title)
      tab.click("Start a game")
      tab.click("Only All Three")
    }

    expect tab.texts(css(".tiles li")) == ["Sunday ann", "Friday ann"]
  })
}
