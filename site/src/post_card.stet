// One post in a thread.
import icons { Icon }
import locale
import ../../src/threads { ShownPost, Writer }
import ../../src/tower { Outline }
import ./byline_mark { BylineMark }
import ./status { StatusBadge }

pub view PostCard(post: ShownPost, outline: Outline, children: view()) {
  <article class="post card" class.official={post.writer is none}>
    if post.writer is some(writer) {
      <BylineMark byline={writer.byline} outline={outline}/>
    } else {
      <span class="seal"><Icon name={icons.key_round}/></span>
    }
    <div class="sheet">
      <div class="signature">
        if post.writer is some(writer) {
          <h2 class="byline">"A neighbor {writer.byline.whereabouts()} writes"</h2>
        } else {
          <h2 class="byline">"The steward writes"</h2>
        }
        <p class="facts muted">
          if post.writer is some(writer) {
            <WriterFacts writer={writer} is_reply={post.position > 0}/>
          }
          <span>{locale.date(post.day)}</span>
          if post.new_status is some(status) { <StatusBadge status={status}/> }
        </p>
      </div>
      <div class="buttons row screen-only">children()</div>
      <p class="message" class.removed={post.words is not :written(_)}>{post.words.text()}</p>
      if post.words is :written(_) and post.landlord_letter is some(number) {
        <a href="/letters/{number}">"Read letter {number}"</a>
      }

      // This stays if the words are taken down, since both threads have to show that it happened.
      match post.marking {
        some(:same_as(main)) => <a href="/complaints/{main}">
          "Read the main complaint, No. {main}"
        </a>
        some(:repeated_by(duplicate)) => <a href="/complaints/{duplicate}">
          "Read the duplicate, No. {duplicate}"
        </a>
        none => {}
      }
    </div>
  </article>
}

view WriterFacts(writer: Writer, is_reply: Bool) {
  <span>
    <strong>{writer.alias}</strong>
    if writer.is_opener and is_reply { ", who began this" }
  </span>
  <span>
    "One of {writer.households} households"
    if writer.together != writer.byline { " {writer.together.whereabouts()}" }
  </span>
}
