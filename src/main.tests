// Scenes run the real main on a simulated network, disk and clock.
import server/scenarios
import ./account { joined }  // so that stet eval has it

// Put any settings that the server needs here, as in "LIMIT=5".
pub fn test_settings() -> List<Text> {
  [
    "ADMIN_EMAIL=leader@example.com",
    "ADMIN_PASSWORD=a-password",
    "SMTP={scenarios.mail_relay_address("smtp")}",
    "MAIL_FROM=app@example.com",
    "SITE_URL=https://app.example",
  ]
}

// Starts the server and runs a scene.
pub fn play(scene: fn()) {
  scenarios.run(main, settings: test_settings().map(it => it[..]), scene)
}
