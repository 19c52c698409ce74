// A letter to the landlord as it's previewed, read and printed.
import locale
import ../../share/landlord_letters { Contents, Item, LandlordLetter }

pub view LetterPaper(letter: LandlordLetter) {
  <article class="paper">
    match letter.body {
      :sent(contents) => {
        <p class="sender typed">{contents.from}</p>
        <p class="recipient typed">{contents.to}</p>
        <Dateline letter={letter}/>
        <Requests contents={contents}/>
        <p class="signed">"The steward, for the tenants"</p>
      }
      :cancelled(reason) => {
        <Dateline letter={letter}/>
        <p class="typed">"Cancelled by the steward: {reason}"</p>
      }
    }
  </article>
}

view Dateline(letter: LandlordLetter) {
  <div class="dateline">
    <h1>"Letter {letter.number}"</h1>
    <p>{locale.date(letter.day, :long)}</p>
  </div>
}

view Requests(contents: Contents) {
  <p>
    "The tenants ask you to deal with the following by "
    <strong>{locale.date(contents.deadline, :long)}</strong>
    "."
  </p>
  for item in contents.items { <Request item={item}/> }
}

view Request(item: Item) {
  <div class="item">
    <h2>"Complaint No. {item.complaint}: {item.topic.label}"</h2>
    <p class="typed">{item.request}</p>
    if item.households is some(households) {
      <p class="aside">"{households} households support this."</p>
    }
    if not item.earlier.is_empty() {
      dates = item.earlier.map(day => locale.date(day, :long))
      <p class="aside">"We also wrote about this on {locale.list(dates)}."</p>
    }
  </div>
}
