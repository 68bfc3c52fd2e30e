// Scenes that start from what earlier releases saved.
import server/scenarios
import ./main { scene_settings }

// From the last release without times. Bo has two dogs there. Waffle is booked for 10 days after a
// scene starts, and Pip for 1,000.
const before_times = embed "../test/before_times/"

// From the last release that archived a dog without canceling its booking. Ann's Abe and Nell are
// archived there. Neither has had a visit, and each is booked for 10 days after a scene starts.
const archived_while_booked = embed "../test/archived_while_booked/"

pub fn play_on_old_data(scene: fn()) { play_on(before_times, scene) }
pub fn play_on_archived_bookings(scene: fn()) { play_on(archived_while_booked, scene) }

fn play_on(saved: [(Str, [u8])], scene: fn()) {
  paths: List<Text> = saved.map(((name, _)) => "data/{name}")
  scenarios.run(
    main.main,
    settings: scene_settings(),
    files: List.filled_by(paths.size, i => (paths[i][..], saved[i].1[..])),
    scene,
  )
}
