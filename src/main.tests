// Scenes run the real main on a simulated network, disk and clock.
import test_tabs { css, open_tab }
import server/scenarios
import ./account { joined, mailed_code, sign_in_by_form }  // `joined` is so that stet eval has it.
import ./hotel { press_inspect }

// Starts the server and runs a scene. Put any settings that the server needs here, as in "LIMIT=5".
pub fn play(scene: fn()) {
  settings: [Str] = [
    "ADMIN_EMAIL=admin@example.com",
    "ADMIN_PASSWORD=a-password",
    "SMTP={scenarios.mail_relay_address("smtp")}",
    "MAIL_FROM=app@example.com",
    "SITE_URL=https://app.example",
  ]

  scenarios.run(main, settings: settings, scene)
}

test "README.md's example takes a room from a new hotel to its guest" with scenarios, test_tabs {
  play(() => {
    (office, since) = (open_tab("/"), scenarios.checkpoint())
    sign_in_by_form(office, "admin", "a-password")
    for label in ["Tasks", "Start with the usual tasks", "Rooms"] { office.click(label) }
    office.type("Room numbers", "101")
    for label in ["Add rooms", "People"] { office.click(label) }
    office.type("Their name", "Ann")
    office.type("Their email", "ann@example.com")
    office.click("Invite")

    phone = open_tab("/reset#{mailed_code("ann", since)}", browser: "phone")
    phone.type("Password", "anns-long-password")
    for label in ["Set password", "Sign in with it"] { phone.click(label) }
    sign_in_by_form(phone, "ann", "anns-long-password")
    phone.click("Take 101")
    for title in phone.texts(css(".task strong")) { phone.click(title) }
    phone.click("Room finished")
    expect phone.texts(css(".standing")) == ["To inspect"]

    office.click("Board")
    press_inspect(office)
    titles = office.texts(css(".check strong"))
    expect office.count(css(".check .safety")) == 3
    for title in titles { office.click("Pass {title}") }
    office.click("Release the room")
    expect office.texts(css(".standing")) == ["Ready"]
    office.click("Check in 101")
    expect office.texts(css(".standing")) == ["Occupied"]
    phone.click("My progress")
    expect phone.texts(css(".report .badge")) == ["{titles.size} of {titles.size} passed"]
  })
}
