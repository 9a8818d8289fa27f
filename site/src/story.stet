// The newspaper's words around the picture.

pub view Headline() {
  <header>
    <p class="folio">
      <span>"Evening edition"</span>
      <span class="wide-only">"A picture to be played"</span>
      <span>"Outside Timbuktu"</span>
    </p>
    <h1>"Setting Down the Salt"</h1>
    <p class="deck">
      "Eight camels, eight beats. Load them with a tune, then let the caravan arrive."
    </p>
  </header>
}
