// The photograph has a plate for each of its two inks. Both are drawn in plain grays, and
// photograph.css prints those as halftone dots.
import browser
import ./camels { Camels }
import ./handles { Handles }
import ./landscape { Landscape }
import ./layout { hump_x, left_margin, pass_width, picture_height, picture_width }
import ./overview { Overview }
import ./salt { Ripples, Salt }
import ./session
import ./tune { camel_count }

live sent_count = session.caravan.sent_count()

// On a phone, the picture slides to each camel as its turn comes to be unloaded.
task follow_the_arrival {
  restart on @sent_count

  if @sent_count == 0 or not Window.matches_media("(max-width: 46rem)") { return }
  frame = document.element("div#frame")
  x = F64(frame.scroll_width) * F64(hump_x(camel_count - @sent_count)) / F64(picture_width)
  frame.scroll_left = x - F64(frame.client_width) / 2.0
}

pub view Photograph() {
  <div id="frame" class="frame"><Print/></div>
  <Overview caravan={session.caravan}/>
}

view Print() {
  <div class="photograph" style.aspect-ratio="{picture_width} / {picture_height}">
    <EveningLight strength={0.45 + 0.55 * session.ink} is_amber={true}>
      <div class="plate"><div class="band"></div></div>
    </EveningLight>
    <div
      class="black-ink plate"
      role="img"
      aria-label="A salt caravan on the sand outside Timbuktu"
    >
      <Layer class="landscape" style.opacity={0.28 + 0.72 * session.ink}><Landscape/></Layer>
      <Layer><Ripples/><Camels caravan={session.caravan}/></Layer>
      <EveningLight strength={1.0}><div class="band"></div></EveningLight>
    </div>
    <Layer aria-hidden="true"><Salt caravan={session.caravan}/></Layer>
    <Handles caravan={session.caravan}/>
  </div>
}

view Layer(children: view(), ...svg) {
  <svg viewBox="0 0 {picture_width} {picture_height}" ...>children()</svg>
}

// As the band fades out on the right, the next pass is already coming in on the left.
view EveningLight(strength: F64, children: view(), is_amber: Bool = false) {
  for pass in -1..=0 {
    x = F64(session.caravan.light_x() + pass * pass_width)
    fading = min((F64(left_margin + pass_width) - x) / 80.0, 1.0)
    <div
      class="beam"
      class.amber-ink={is_amber}
      class.current={pass == 0}
      style.--x="{100.0 * x / F64(picture_width)}cqw"
      style.opacity={strength * fading}
    >
      children()
    </div>
  }
}
