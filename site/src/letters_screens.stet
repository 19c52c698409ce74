// The list of letters to the landlord, and one of them.
import icons { Icon }
import locale
import extra/data_table/pagination { Pagination }
import widgets/dialog { Dialog }
import ../../share/landlord_letters { LandlordLetter }
import ../../src/account
import ../../src/letter_writing
import ../../src/letters
import ./layout { DialogButtons, Field, Shell }
import ./letter_paper { LetterPaper }

view LettersScreen(edit page: Int = 1) at "/letters" in Shell {
  live archive = await Server.letters.list(@page)
  live me = await Server.account.me()

  <title>"Letters"</title>
  <header>
    <hgroup>
      <h1>"Letters"</h1>
      <p>"What the steward has sent to the landlord, for the tenants."</p>
    </hgroup>
    if @me.is_steward {
      <a class="button primary" href="/letters/write">
        <Icon name={icons.pen_line}/>"Write to the landlord"
      </a>
    }
  </header>
  if @archive.letters.is_empty() { <p class="empty">"There haven't been any yet."</p> }
  <ul class="list">
    for letter in @archive.letters { <LetterRow letter={letter}/> }
  </ul>
  if @archive.page_count > 1 {
    <Pagination page={@archive.page} page_count={@archive.page_count} on.change={@page = value}/>
  }
}

view LetterRow(letter: LandlordLetter) {
  <li>
    <div>
      <a href="/letters/{letter.number}">"Letter {letter.number}"</a>
      match letter.body {
        :sent(contents) => {
          subjects = contents.items.map(item => Text("No. {item.complaint} ({item.topic.label})"))
          <small>"About {locale.list(subjects)}. Deadline {locale.date(contents.deadline)}."</small>
        }
        :cancelled(reason) => <small>"Cancelled by the steward: {reason}"</small>
      }
    </div>
    <small class="muted">{locale.date(letter.day)}</small>
  </li>
}

view LetterScreen(number: Int) at "/letters/{number}" in Shell {
  live letter = await Server.letters.read(number)
  live me = await Server.account.me()

  <title>"Letter {number}"</title>
  <div class="row screen-only">
    <a class="back" href="/letters"><Icon name={icons.arrow_left}/>"All letters"</a>
    <button class="end" on.click={Window.print()}><Icon name={icons.printer}/>"Print"</button>
    if @me.is_steward and @letter.body is :sent(_) { <CancelButton number={number}/> }
  </div>
  <LetterPaper letter={@letter}/>
}

view CancelButton(number: Int) {
  var is_asking = false

  <button class="ghost" on.click={@is_asking = true}>"Cancel this letter"</button>
  if @is_asking {
    <Dialog aria-label="Cancel letter {number}?" on.close={@is_asking = false}>
      <form
        on.submit={
          await Server.letter_writing.cancel(number, form)
          @is_asking = false
        }
      >
        <h2>"Cancel letter {number}?"</h2>
        <p class="muted">
          "Its text and its deadline will go for good. Everyone will see its number, its date and your reason."
        </p>
        <Field label="Reason" name="reason" placeholder="It was never posted." required/>
        <DialogButtons
          accept="Cancel it for good"
          decline="Keep it"
          on.cancel={@is_asking = false}
        />
      </form>
    </Dialog>
  }
}
