// How many households are behind a complaint, and the button to join them.
import icons { Icon }
import ../../share/complaints { why_stewards_add_no_support }
import ../../src/support

pub view SupportCard(
  number: Int,
  total: Int,
  same_as: Int?,
  is_supporting: Bool,
  takes_more: Bool,
  is_steward: Bool,
) {
  <section class="support card stack">
    if same_as is some(main) {
      <p class="muted">"Support for this now counts toward No. {main}."</p>
    } else {
      <p class="tally">
        <strong>{total}</strong>
        {if total == 1 { " household supports this" } else { " households support this" }}
      </p>
    }
    if takes_more and not is_supporting and is_steward {
      <small class="muted screen-only">{why_stewards_add_no_support}</small>
    } else if takes_more or is_supporting {
      <button
        class="screen-only"
        class.primary={not is_supporting}
        on.click={await Server.support.set(number, not is_supporting)}
      >
        <Icon name={if is_supporting { icons.check } else { icons.hand }}/>
        {if is_supporting { "Take back my support" } else { "Add my support" }}
      </button>
      <small class="muted screen-only">
        "A household counts once, however many of you press. Only the total is shown."
      </small>
    }
  </section>
}
