// Delay and traffic over time.
import ./lanes { DelayLanes, TimeAxis, TrafficLane }

pub view Timeline() {
  <section class="panel timeline" id="timeline" aria-label="Timeline">
    <div class="lanes">
      <DelayLanes/>
      <TrafficLane direction={:upload}/>
      <TrafficLane direction={:download}/>
    </div>
    <TimeAxis/>
  </section>
}
