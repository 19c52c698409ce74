// The forms for a complaint and for a reply. What's typed in them is never stored on the device,
// where a housemate might find it, so they ask before it's left.
import calls
import icons { Icon }
import router
import ../../share/complaints { Topic }
import ../../share/giveaways
import ../../src/account
import ../../src/desk { Offer }
import ../../src/tower { Home }
import ../../src/writing
import ./byline_picker { BylinePicker }
import ./layout { Field }

pub view ComplaintForm(offer: Offer, homes: List<Home>, on.posted: Int) {
  live decision = calls.deciding_on(offer.terms)
  var facts = offer.usual_facts
  var title = ""
  var message = ""

  <form
    class="composer card"
    data-never-store=""
    autocomplete="off"
    on.submit={await on.posted(await Server.writing.complain(@decision.seen, @facts, form))}
  >
    <div class="fields stack">
      <Field label="What's wrong?" name="title" required on.input={@title = value}/>
      <label>
        "Topic"
        <select name="topic" required>
          <option value="">"Choose one"</option>
          for topic in Topic.all { <option value={topic.name}>{topic.label}</option> }
        </select>
      </label>
      <MessageField label="Tell your neighbors more" on.input={@message = value}/>
      <Giveaways text="{@title} {@message}"/>
      <AliasNote offer={offer}/>
    </div>
    <BylinePicker offer={offer} homes={homes} facts={edit @facts}/>
    <LeavingGuard has_text={not (@title.is_blank() and @message.is_blank())}/>
    <footer><button class="primary">"Post the complaint"</button></footer>
  </form>
}

pub view ReplyForm(
  number: Int,
  is_fixed: Bool,
  offer: Offer,
  homes: List<Home>,
  on.posted,
  on.cancel,
) {
  live decision = calls.deciding_on(offer.terms)
  var facts = offer.usual_facts
  var message = ""

  <form
    class="composer card"
    data-never-store=""
    autocomplete="off"
    on.submit={
      await Server.writing.reply(number, @decision.seen, @facts, form)
      await on.posted()
    }
  >
    <div class="fields stack">
      <MessageField label="Your reply" autofocus on.input={@message = value}/>
      if is_fixed {
        <label><input type="checkbox" name="reopens"/> "It isn't fixed, so reopen it"</label>
      }
      <Giveaways text={@message}/>
      <AliasNote offer={offer}/>
    </div>
    <BylinePicker offer={offer} homes={homes} facts={edit @facts}/>
    <LeavingGuard has_text={not @message.is_blank()}/>
    <footer>
      <button class="primary">"Post the reply"</button>
      <button type="button" class="ghost" on.click={on.cancel()}>"Cancel"</button>
    </footer>
  </form>
}

view LeavingGuard(has_text: Bool) {
  task asking {
    run while has_text

    await router.ask_before_leaving("Leave without posting? What you've written will be lost.")
  }
}

view MessageField(label: Str, ...textarea) {
  <label>{label} <textarea name="message" required .../></label>
}

view Giveaways(text: Str) {
  live profile = Server.account.profile()
  live found = giveaways.find(text, @profile?.name else "", @profile?.apartment else "")

  if not @found.is_empty() {
    <p class="alert warning giveaways" role="status">
      <Icon name={icons.triangle_alert}/>
      "You've written “{@found.join("” and “")}”, which could give you away."
    </p>
  }
}

view AliasNote(offer: Offer) {
  if offer.terms.alias is some(alias) {
    <p class="alias-note muted">"In this thread you're {alias}."</p>
  } else if offer.retired_alias is some(retired) {
    <p class="alias-note alert warning">
      "The register has changed, and {retired} can no longer hide you. You'll get a new alias, so don't mention your earlier posts."
    </p>
  } else {
    <p class="alias-note muted">
      "You'll get a new alias, for this thread only. Leave out anything that only you could know."
    </p>
  }
}
