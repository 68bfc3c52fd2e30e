// The groomer's form for pushing back today's stops, which she fills in from the van.
import locale
import widgets/dialog { Dialog }
import ../../share/schedule { Delay, Lateness, max_delay, step_minutes }
import ../../src/delays { ShownStop }
import ../../src/diary { Diary, Stop }
import ./layout { FormButtons }
import ./warnings { Warning }

pub fn can_be_delayed(stop: Stop, diary: Diary) -> Bool {
  diary.date == diary.today and stop.status is :stands(_) and stop.slot is not none
}

// The stop that she picked and the later ones. If it has gone since, they're from where it was.
fn stops_from(picked: Stop, diary: Diary) -> List<ShownStop> {
  movable = diary.stops.filter(stop => can_be_delayed(stop, diary))
  first = movable.first_where(stop => stop.dog.id == picked.dog.id) else picked
  movable.filter(stop => first_minute(stop) >= first_minute(first)).map(stop => ShownStop {
    id: stop.dog.id,
    name: stop.dog.details.name,
    booking: stop.dog.booking else panic("it stands"),
  })
}

fn first_minute(stop: Stop) -> Int { stop.slot?.first_minute() else panic("it has a time") }

pub view DelayDialog(picked: Stop, diary: Diary, on.close) {
  live latest = stops_from(picked, diary)

  // This doesn't follow the diary, or she could add her delay to one that she hasn't noticed.
  var shown = stops_from(picked, diary)
  var unticked = Set<Text>()
  var delay: Delay = step_minutes

  <Dialog aria-label="Running late" on.close={on.close()}>
    <form
      data-never-store=""
      on.submit={
        await Server.delays.push_back(@shown.filter(stop => not @unticked.has(stop.id)), @delay)
        on.close()
      }
    >
      <h2>"Running late"</h2>
      <label>
        "Delay"
        <select value={edit @delay}>
          for minutes in step_minutes..=max_delay by step_minutes {
            <option value="{minutes}">{locale.duration(1m * minutes)}</option>
          }
        </select>
      </label>
      <fieldset class="tiles late-stops">
        <legend>"Untick any that you'll reach on time"</legend>
        for stop in @shown {
          is_ticked = not @unticked.has(stop.id)
          present = @latest.first_where(other => other.id == stop.id) else stop
          <label>
            <input
              type="checkbox"
              aria-label="Delay {stop.name}"
              checked={is_ticked}
              on.change={
                if checked { _ = @unticked.swap_remove(stop.id) } else { @unticked.add(stop.id) }
              }
            />
            <StopTimes
              stop={stop}
              lateness={present.booking.lateness}
              delay={if is_ticked { some(@delay) } else { none }}
            />
          </label>
        }
      </fieldset>
      if @latest != @shown {
        <div class="alert warning behind" role="status">
          <p>"The diary has changed since you opened this."</p>
          <button type="button" on.click={@shown = @latest}>"Show the latest times"</button>
        </div>
      }
      <FormButtons submit="Save delay" on.cancel={on.close()}/>
    </form>
  </Dialog>
}

// The warning is the one that's due now, even if the times are from before.
view StopTimes(stop: ShownStop, lateness: Lateness?, delay: Delay?) {
  slot = stop.booking.slot else return

  <span class="stop-times">
    <strong>{stop.name}</strong>
    <Warning lateness={lateness}/>
    <span class="muted">"Now {slot.span_text()}"</span>
    match delay.map(minutes => slot.delayed(minutes)) {
      some(some(later)) => <span>"Moves to " <strong>{later.span_text()}</strong></span>
      some(none) => <span class="danger">"Would end after midnight"</span>
      none => <span>"Stays as it is"</span>
    }
  </span>
}
