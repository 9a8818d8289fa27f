// The page's state, and everything that a person can do to it.
import ./caravan { Caravan }
import ./loads
import ./tune { Camel, Slab }

pub var caravan = Caravan(loads.opening_tune())

// A hidden tab gets no frames, so a longer gap than this many seconds counts as a pause.
const longest_frame = 0.25

// This is the time that has passed since the caravan's latest step.
var spare_seconds = 0.0

task keep_time {
  var last_frame = await Window.next_frame()
  loop {
    now = await Window.next_frame()
    pass_time(min((now - last_frame) / 1000.0, longest_frame))
    last_frame = now
  }
}

fn pass_time(seconds: F64) {
  @spare_seconds += seconds
  while @spare_seconds >= @caravan.step_seconds() {
    @spare_seconds -= @caravan.step_seconds()
    @caravan.idle()
  }
}

pub fn toggle_slab(slab: Slab) { @caravan.toggle_slab(slab) }
pub fn toggle_kneeling(camel: Camel) { @caravan.toggle_kneeling(camel) }
