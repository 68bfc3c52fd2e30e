// Scenes run the real main on a simulated network, disk and clock.
import server/scenarios
import ./sample_round  // so that stet eval has it

// Starts the server and runs a scene. Put any settings that the server needs here, as in "LIMIT=5".
pub fn play(scene: fn()) { play_on([], scene) }

const before_times = embed "../test/before_times/"

// Runs a scene on what the last release without times saved. Bo has two dogs there. Waffle is
// booked for 10 days from now, and Pip for 1,000.
pub fn play_on_old_data(scene: fn()) {
  paths: List<Text> = before_times.map(((name, _)) => "data/{name}")
  play_on(List.filled_by(paths.size, i => (paths[i][..], before_times[i].1[..])), scene)
}

fn play_on(files: [(Str, [u8])], scene: fn()) {
  settings: [Str] = [
    "ADMIN_EMAIL=admin@example.com",
    "ADMIN_PASSWORD=a-password",
    "SMTP={scenarios.mail_relay_address("smtp")}",
    "MAIL_FROM=app@example.com",
    "SITE_URL=https://app.example",
  ]

  scenarios.run(main, settings: settings, files: files, scene)
}
