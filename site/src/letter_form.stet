// Where a steward writes a letter to the landlord, previews it, and records it as sent.
import calls { Seen }
import icons { Icon }
import router
import text_search
import widgets/combobox { MultiSelect, Option }
import ../../share/complaints { removed_title }
import ../../share/landlord_letters { LandlordLetter }
import ../../src/drafting { Draft }
import ../../src/letter_writing { Choice, Subject }
import ./layout { Field, Shell }
import ./letter_paper { LetterPaper }
import ./status { ComplaintBadge }

// This doesn't follow the server, so what's recorded is what the steward asked to see.
data Preview { draft: Draft, letter: LandlordLetter }

view WriteLetterScreen() at "/letters/write" in Shell {
  live start = await Server.letter_writing.start()
  var preview: Preview? = none
  var refusal = ""

  action show_preview(draft: Draft) {
    skip if running

    @refusal = ""
    letter = await Server.letter_writing.preview(draft)
    @preview = Preview { draft, letter }
    Window.scroll_into_view("letter-top")
  }

  action record(shown: Preview) {
    skip if running

    // allow(unchecked-edit): no refresh changes a preview.
    number = await Server.letter_writing.record(shown.draft, Seen.of(shown.letter)) catch error {
      if error.kind is not :invalid { fail error }
      (@preview, @refusal) = (none, error.message)
      Window.scroll_into_view("letter-top")
      return
    }

    router.replace("/letters/{number}")
  }

  <title>"Write to the landlord"</title>
  <a id="letter-top" class="back" href="/letters"><Icon name={icons.arrow_left}/>"All letters"</a>
  <hgroup class="screen-only">
    <h1>"Write to the landlord"</h1>
    <p>"The app mails nothing. Record the letter here, and then print it and send it yourself."</p>
  </hgroup>
  if not @refusal.is_empty() { <p class="alert danger" role="alert">{@refusal}</p> }

  // It's hidden and not removed, so that it keeps its text.
  <form hidden={@preview is not none} on.submit={show_preview(form)}>
    <Picks choices={@start.choices}/>
    <div class="columns">
      <TextField label="From" name="from" first={@start.from}/>
      <TextField label="To" name="to" first={@start.to}/>
    </div>
    <Field label="Days allowed" name="days" inputmode="numeric" value="14"/>
    <footer><button class="primary">"Preview the letter"</button></footer>
  </form>
  if @preview is some(shown) {
    <LetterPaper letter={shown.letter}/>
    <div class="row screen-only">
      <button class="primary" disabled={record.running} on.click={record(shown)}>
        "Record it as sent"
      </button>
      <button disabled={record.running} on.click={@preview = none}>"Change it"</button>
    </div>
  }
}

// Its text stays as it began, even if another letter is recorded meanwhile.
view TextField(label: Str, first: Str, ...textarea) {
  var text = Text(first)

  <div><label>{label} <textarea value={edit @text} .../></label></div>
}

view Picks(choices: [Choice]) {
  var picked: List<Int> = []
  var search = ""

  // The page wouldn't bring back the picks, or their requests.
  task asking {
    run while not @picked.is_empty()

    await router.ask_before_leaving("Leave without recording the letter?")
  }

  <fieldset name="asks" class="stack">
    <legend>"Complaints"</legend>
    <MultiSelect
      aria-label="Pick a complaint"
      placeholder="Pick a complaint"
      chosen={@picked.map(number => Option { value: "{number}", label: "No. {number}" })}
      options={choices.map(as_option).filter(it => text_search.contains(it.label, @search))}
      no_options="No unresolved complaint matches that."
      on.search={@search = value}
      on.change={@picked = value.filter_map(it => it.value.to_int()).sorted()}
    />
    for number in @picked { <Pick number={number}/> }
  </fieldset>
}

fn as_option(choice: Choice) -> Option {
  Option { value: "{choice.number}", label: "No. {choice.number}: {choice.title}" }
}

// A complaint stays here if it's closed meanwhile, until the steward takes it out.
view Pick(number: Int) {
  live subject = Server.letter_writing.subject(number)

  <div class="card columns">
    <input type="hidden" name="asks[{number}].complaint" value="{number}"/>
    if @subject is some(complaint) {
      <Complaint number={number} subject={complaint}/>
      <TextField
        label="What the tenants ask about No. {number}"
        name="asks[{number}].request"
        first={complaint.request}
        placeholder="Use your own words, and leave out anything that points to the writer."
      />
    } else if @subject.failure is some(error) {
      <p class="empty">{error.message}</p>
    } else {
      <p class="skeleton" aria-busy="true"></p>
    }
  </div>
}

view Complaint(number: Int, subject: Subject) {
  <div class="complaint">
    <h2>{subject.title else removed_title}</h2>
    <p class="facts muted">
      <ComplaintBadge
        status={subject.status}
        same_as={subject.same_as}
        is_removed={subject.title is none}
      />
      <span>"No. {number}"</span>
      <span>{subject.topic.label}</span>
    </p>
    <p class="words">{subject.words.text()}</p>
  </div>
}
