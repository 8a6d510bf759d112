// Scenes run the real main on a simulated network, disk and clock.
import server/scenarios
import ./account { joined }                  // so that stet eval has it
import ./friends { gather, ready, set_off }  // and these, so that stet eval has them

// Starts the server on a disk that has these files, and runs a scene.
pub fn play(scene: fn(), files: [(Str, [u8])] = []) {
  settings: [Str] = [
    "SMTP={scenarios.mail_relay_address("smtp")}",
    "MAIL_FROM=app@example.com",
    "SITE_URL=https://app.example",
  ]

  scenarios.run(main, settings: settings, files: files, scene)
}
