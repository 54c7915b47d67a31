// Scenes run the real main on a simulated network, disk and clock.
import test_tabs { css, open_tab }
import server/scenarios
import ./party

// Starts the server and runs a scene. Put any settings that the server needs here, as in "LIMIT=5".
pub fn play(scene: fn()) {
  settings: [Str] = [
    "ADMIN_EMAIL=admin@example.com",
    "ADMIN_PASSWORD=a-password",
    "SMTP={scenarios.mail_relay_address("smtp")}",
    "MAIL_FROM=app@example.com",
    "SITE_URL=https://app.example",
  ]

  scenarios.run(main, settings: settings, scene)
}

test "a visitor can try the example before signing in" with scenarios, test_tabs {
  play(() => {
    tab = open_tab("/")
    expect tab.texts(css(".ring-label")) == ["keys", "pedals", "?", "car?"]
    tab.click("pedals + strings")
    expect tab.texts(css(".ring-label")) == ["?", "pedals", "strings", "harp?"]
    tab.click("Try all three")
    expect tab.texts(css(".ring-label")) == ["keys", "pedals", "strings", "piano!"]
  })
}

test "the rules are shown before the first round, and are a click away after it"
    with scenarios, test_tabs {
  play(() => {
    friends = party.gathered()
    expect friends.bo.open_tab("/games/{friends.id}").count(css(".rules li")) == 4
    friends.deal_piano()
    tab = friends.bo.open_tab("/games/{friends.id}")
    expect tab.count(css(".rules li")) == 0
    tab.click("How to play")
    expect tab.has_text(css(".rules"), "The setter gets 5 points")
  })
}
