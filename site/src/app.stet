import ./photograph { Photograph }
import ./story

view Page() {
  <main class="light">
    <story.Headline/>
    <Photograph/>
  </main>
}
