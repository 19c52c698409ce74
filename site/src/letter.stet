// One post in a thread.
import icons { Icon }
import locale
import ../../src/threads { Letter, Writer }
import ../../src/tower { Outline }
import ./byline_mark { BylineMark }
import ./status { StatusBadge }

pub view LetterCard(letter: Letter, outline: Outline, children: view()) {
  <article class="letter card" class.official={letter.writer is none}>
    if letter.writer is some(writer) {
      <BylineMark byline={writer.byline} outline={outline}/>
    } else {
      <span class="seal"><Icon name={icons.key_round}/></span>
    }
    <div class="sheet">
      <div class="signature">
        if letter.writer is some(writer) {
          <h2 class="byline">"A neighbor {writer.byline.whereabouts()} writes"</h2>
        } else {
          <h2 class="byline">"The steward writes"</h2>
        }
        <p class="facts muted">
          if letter.writer is some(writer) {
            <WriterFacts writer={writer} is_reply={letter.position > 0}/>
          }
          <span>{locale.date(letter.day)}</span>
          if letter.new_status is some(status) { <StatusBadge status={status}/> }
        </p>
      </div>
      <div class="buttons row screen-only">children()</div>
      <p class="message" class.removed={letter.words is not :written(_)}>{letter.words.text()}</p>
      if letter.words is :written(_) and letter.landlord_letter is some(number) {
        <a href="/letters/{number}">"Read letter {number}"</a>
      }

      // This stays if the words are taken down, since both threads have to show that it happened.
      match letter.marking {
        some(:same_as(main)) => <a href="/complaints/{main}">
          "Read the main complaint, No. {main}"
        </a>
        some(:repeated_by(duplicate)) => <a href="/complaints/{duplicate}">
          "Read the duplicate, No. {duplicate}"
        </a>
        none => {}
      }
    </div>
  </article>
}

view WriterFacts(writer: Writer, is_reply: Bool) {
  <span>
    <strong>{writer.alias}</strong>
    if writer.is_opener and is_reply { ", who began this" }
  </span>
  <span>
    "One of {writer.households} households"
    if writer.together != writer.byline { " {writer.together.whereabouts()}" }
  </span>
}
