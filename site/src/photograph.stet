// The photograph is drawn in plain grays, and photograph.css prints those as halftone dots.
import ./camels { Camels }
import ./handles { Handles }
import ./landscape { Landscape }
import ./layout { picture_height, picture_width }
import ./salt { Salt }
import ./session

pub view Photograph() {
  <div class="photograph" style.aspect-ratio="{picture_width} / {picture_height}">
    <div class="plate" role="img" aria-label="A salt caravan on the sand outside Timbuktu">
      <svg class="landscape" viewBox="0 0 {picture_width} {picture_height}"><Landscape/></svg>
      <svg viewBox="0 0 {picture_width} {picture_height}"><Camels caravan={session.caravan}/></svg>
    </div>
    <svg viewBox="0 0 {picture_width} {picture_height}" aria-hidden="true">
      <Salt caravan={session.caravan}/>
    </svg>
    <Handles/>
  </div>
}
