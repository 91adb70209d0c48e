// Scenes run the real main on a simulated network, disk and clock.
import server/scenarios
import ./account { joined }  // so that stet eval has it

// Starts the server with an admin, and runs a scene.
pub fn play(scene: fn()) {
  play_with(["ADMIN_EMAIL=admin@example.com", "ADMIN_PASSWORD=a-password"], scene)
}

pub fn play_with(settings: [Str], scene: fn()) {
  relay: Text = "SMTP={scenarios.mail_relay_address("smtp")}"
  var all: List<Str> = [relay, "MAIL_FROM=app@example.com", "SITE_URL=https://app.example"]
  all.extend(settings)
  scenarios.run(main, settings: all, scene)
}
