// The town's name, what to try, and how the junction is doing.
import ../controls
import ../tally { Mood, Report }
import ./slider { Slider }

pub view TitleCard(report: Report?) {
  <header class="title-card glass">
    <h1>"The Crossing Without Lights"</h1>
    // A short window leaves out the spans.
    <p class="hint">
      "Drag a road to swing it"
      <span>", or open ground to lay another"</span>
      ". Tap a road to set its traffic, or the junction to send a walker."
      <span>" Scroll, pinch, + or − to zoom."</span>
    </p>
    if report is some(latest) {
      <dl>
        <div><dd>"{latest.bookings_a_minute}"</dd><dt>"bookings a minute"</dt></div>
        <div><dd>"{latest.average_wait.to_fixed(1)} s"</dd><dt>"average wait"</dt></div>
        <div><dd>"{latest.longest_wait.to_fixed(1)} s"</dd><dt>"longest wait now"</dt></div>
      </dl>
      <dl class="crossing-times">
        <div><dt>"a vehicle crosses in"</dt><dd>{time_or_dash(latest.vehicle_crosses_in)}</dd></div>
        <div><dt>"a walker crosses in"</dt><dd>{time_or_dash(latest.walker_crosses_in)}</dd></div>
      </dl>
      <Slider
        label="Waiting limit"
        amount={controls.wait_limit_seconds}
        unit=" s"
        most={20}
        on.slide={controls.set_wait_limit(value)}
      />
      <p class="mood" class.is-holding={latest.mood is :holding_for(_, _)}>
        {describe(latest.mood)}
      </p>
    }
  </header>
}

fn time_or_dash(seconds: F64?) -> Text { seconds.map(time => "{time.to_fixed(1)} s") else "–" }

fn describe(mood: Mood) -> Text {
  match mood {
    :flowing => "Taking requests from everyone."
    :suspended => "Closed until you let go of the road."
    :holding_for(kind, road) => "Holding for a {kind.name} on {road.title}."
  }
}
