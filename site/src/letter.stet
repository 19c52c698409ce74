// One post in a thread.
import locale
import ../../src/threads { Letter }
import ../../src/tower { Outline }
import ./byline_mark { BylineMark }

pub view LetterCard(letter: Letter, outline: Outline) {
  <article class="letter card">
    <BylineMark byline={letter.byline} outline={outline}/>
    <div class="sheet">
      <div>
        <h2 class="byline">"A neighbor {letter.byline.whereabouts()} writes"</h2>
        <p class="facts muted">
          <strong>{letter.alias}</strong>
          <span>"One of {letter.households} households"</span>
          <span>{locale.date(letter.day)}</span>
        </p>
      </div>
      <p class="message">{letter.message}</p>
    </div>
  </article>
}
