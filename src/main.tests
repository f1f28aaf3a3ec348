// Scenes run the real main on a simulated network, disk and clock.
import test_tabs { open_tab }
import server/scenarios

// Starts the server and runs a scene.
pub fn play(scene: fn()) {
  settings: [Str] = [
    "ADMIN_EMAIL=host@example.com",
    "ADMIN_PASSWORD=a-password",
    "SMTP={scenarios.mail_relay_address("smtp")}",
    "MAIL_FROM=app@example.com",
    "SITE_URL=https://app.example",
  ]

  scenarios.run(main, settings: settings, scene)
}

test "the server starts with no settings and no data, and offers a sign-in"
    with scenarios, test_tabs {
  scenarios.run(main, settings: [], () => { expect open_tab("/").is_visible("Sign in") })
}
