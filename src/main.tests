// Scenes run the real main on a simulated network, disk and clock.
import server/scenarios
import ./helpers { coordinator, founder, guest }  // so that stet eval has them

// Starts the server and runs a scene.
pub fn play(scene: fn()) { play_on([], scene) }

// The same, on a disk that starts with these files.
pub fn play_on(files: [(Str, [u8])], autostart: Bool = true, scene: fn()) {
  settings: [Str] = [
    "ADMIN_EMAIL=cora@example.com",
    "ADMIN_PASSWORD=a-password",
    "SMTP={scenarios.mail_relay_address("smtp")}",
    "MAIL_FROM=app@example.com",
    "SITE_URL=https://app.example",
  ]

  scenarios.run(main, autostart: autostart, settings: settings, files: files, scene)
}

pub fn play_without_settings(scene: fn()) { scenarios.run(main, scene) }
