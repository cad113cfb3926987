// Scenes run the real main on a simulated network, disk and clock.
import server/scenarios
import ./helpers/accounts { resident }  // so that stet eval has it

// Starts the server and runs a scene. Put any settings that the server needs here, as in "LIMIT=5".
pub fn play(scene: fn()) { play_with([], true, scene) }

// The server's disk starts with `files`.
pub fn play_with(files: [(Str, [u8])], is_started: Bool, scene: fn()) {
  settings: [Str] = [
    "ADMIN_EMAIL=admin@example.com",
    "ADMIN_PASSWORD=a-password",
    "SMTP={scenarios.mail_relay_address("smtp")}",
    "MAIL_FROM=app@example.com",
    "SITE_URL=https://app.example",
  ]

  scenarios.run(main, autostart: is_started, settings: settings, files: files, scene)
}
