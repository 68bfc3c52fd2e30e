// What the last release without times saved. Bo has two dogs there. Waffle is booked for 10 days
// after a scene starts, and Pip for 1,000.
import server/scenarios
import ./main { scene_settings }

const before_times = embed "../test/before_times/"

pub fn play_on_old_data(scene: fn()) {
  paths: List<Text> = before_times.map(((name, _)) => "data/{name}")
  scenarios.run(
    main.main,
    settings: scene_settings(),
    files: List.filled_by(paths.size, i => (paths[i][..], before_times[i].1[..])),
    scene,
  )
}
