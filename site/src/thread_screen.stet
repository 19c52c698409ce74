// One complaint, and the replies to it.
import icons { Icon }
import ../../src/threads
import ../../src/tower
import ./layout { Shell }
import ./letter { LetterCard }

view ThreadScreen(number: Int) at "/complaints/{number}" in Shell {
  live thread = await Server.threads.read(number)
  live outline = await Server.tower.outline()

  <title>{@thread.title}</title>
  <a class="back" href="/"><Icon name={icons.arrow_left}/>"The board"</a>
  <hgroup>
    <h1>{@thread.title}</h1>
    <p class="facts"><span>"No. {number}"</span><span>{@thread.topic.label}</span></p>
  </hgroup>
  <div class="stack">
    for letter in @thread.letters { <LetterCard letter={letter} outline={@outline}/> }
  </div>
}
