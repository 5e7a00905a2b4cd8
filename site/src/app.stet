import site
import ./commands
import ./controls { Controls, Standing }
import ./play
import ./shelf { Shelf }
import ./stage { Stage }

const config = site.Config { base: "./" }

view Page() {
  <main class="workshop" on.keydown={commands.press(event)}>
    <header class="masthead">
      <h1>"Two Trays " <em>"at Once"</em></h1>
      <h2>{play.name.title()}</h2>
    </header>
    <Stage/>
    <Standing/>
    <Shelf/>
    <Controls/>
  </main>
}
