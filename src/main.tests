// Scenes run the real main on a simulated network, disk and clock.
import server/scenarios
import ./account { joined }  // so that stet eval has it

// Starts the server and runs a scene. The server has an admin, and a relay that takes its mail.
pub fn play(scene: fn()) { play_on([], scene) }

// The same, with these files in its data folder, and any more settings.
pub fn play_on(saved: [(Str, [u8])], more_settings: [Str] = [], scene: fn()) {
  settings: [Str] = [
    "ADMIN_EMAIL=admin@example.com",
    "ADMIN_PASSWORD=a-password",
    "SMTP={scenarios.mail_relay_address("smtp")}",
    "MAIL_FROM=app@example.com",
    "SITE_URL=https://app.example",
  ]

  paths = saved.map(((name, _)) => "data/{name}")
  files = List.filled_by(saved.size, i => (paths[i][..], saved[i].1))
  scenarios.run(main, settings: settings + more_settings, files: files, scene)
}
