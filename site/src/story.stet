// The newspaper's words around the picture. They fade as the caravan arrives, the last ones first.
import ./session

// How much ink is left in a part of the page that's blank once the page's ink is down to `gone_at`.
fn ink_above(gone_at: F64) -> F64 { ((session.ink - gone_at) * 4.0).clamp(0.0, 1.0) }

pub view Headline() {
  <header>
    <p class="folio" style.opacity={ink_above(0.125)}>
      <span>"Evening edition"</span>
      <span class="wide-only">"A picture to be played"</span>
      <span>"Outside Timbuktu"</span>
    </p>
    <h1 style.opacity={0.07 + 0.93 * ink_above(0.0)}>"Setting Down the Salt"</h1>
    <p class="deck" style.opacity={ink_above(0.25)}>
      "Eight camels, eight beats. Load them with a tune, then let the caravan arrive."
    </p>
  </header>
}

pub view Article() {
  <article>
    <Column title="The load" gone_at={0.375}>
      "Salt comes south to Timbuktu in slabs, cut from an old lake bed at Taoudenni. Here each "
      "camel is a beat. A slab behind the hump rings on that beat, and one in front rings just "
      "after. Click a slab to take it off."
    </Column>
    <Column title="The kneeling" gone_at={0.5}>
      "A note is as high as its slab is in the picture. So when a camel kneels, front legs first, "
      "it carries its notes down the scale. Touch its head again and it gets up. No way of "
      "loading them is out of tune."
    </Column>
    <Column title="The arrival" gone_at={0.625}>
      "Once you like your tune, let the caravan arrive. On each pass one more camel is unloaded "
      "and walks on, and its slabs keep their beat on the sand. Call the caravan back whenever "
      "you like."
    </Column>
    <Column title="A note on the music" gone_at={0.75}>
      "The scales and sounds were chosen for this page, and your browser makes them as you "
      "listen. They are not the traditional music of Mali, or of the people who work the salt "
      "road. The photograph is a drawing."
    </Column>
  </article>
}

view Column(title: Str, gone_at: F64, children: view()) {
  <section style.opacity={ink_above(gone_at)}>
    <h2>{title}</h2>
    <p>children()</p>
  </section>
}
