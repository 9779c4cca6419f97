// Scenes run the real main on a simulated network, disk and clock.
import server/scenarios
import ./account { joined, signed_in }                      // so that stet eval has them
import ./helpers/studio { open_small_studio, open_studio }  // so that stet eval has them
import ./people { invited }                                 // so that stet eval has it

// Starts the server and runs a scene. Give it no other parameter, or stet eval won't use it.
pub fn play(scene: fn()) { run(autostart: true, scene) }

// The same, but `prepare` has the disk to itself before the server starts.
pub fn play_after(prepare: fn(), scene: fn()) {
  run(autostart: false, () => {
    prepare()
    scenarios.start([])
    scene()
  })
}

// Put any settings that the server needs here, as in "LIMIT=5".
fn run(autostart: Bool, scene: fn()) {
  settings: [Str] = [
    "ADMIN_EMAIL=admin@example.com",
    "ADMIN_PASSWORD=a-password",
    "SMTP={scenarios.mail_relay_address("smtp")}",
    "MAIL_FROM=app@example.com",
    "SITE_URL=https://app.example",
  ]

  scenarios.run(main, autostart: autostart, settings: settings, scene)
}
