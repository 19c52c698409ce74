// What a steward can do to one account.
import calls
import icons { Icon }
import widgets/dialog
import widgets/menus { Menu, MenuItem }
import ../../src/people { Person }
import ../../src/residents

fn what_moving_out_does(person: Person) -> Str {
  if person.is_me {
    "You'll stay a steward, so you can still read the board, but you won't be able to write as a neighbor."
  } else if person.lodging.role is :steward {
    "They'll stop being a steward, and will no longer be able to read the board or write on it."
  } else {
    "They'll no longer be able to read the board or write on it."
  }
}

pub view PersonMenu(person: Person, on.place) {
  live decision = calls.deciding_on(person.lodging)

  action move_out() {
    skip if running

    is_sure = await dialog.confirm(
      "Has {person.name} moved out?",
      detail: what_moving_out_does(person),
      accept: "Move out",
      is_destructive: true,
    )
    if is_sure { await Server.residents.remove(@decision.seen) }
  }

  action appoint() {
    skip if running

    detail = "A steward keeps the register, and can remove or block any other, including you."
    if await dialog.confirm("Make {person.name} a steward?", detail: detail, accept: "Appoint") {
      await Server.people.set_role(person.id, :steward)
    }
  }

  action block() {
    skip if running

    is_sure = await dialog.confirm(
      "Block {person.name}?",
      detail: "They'll leave their household, be signed out, and won't be able to sign in.",
      accept: "Block",
      is_destructive: true,
    )
    if is_sure { await Server.people.set_blocked(person.id, true) }
  }

  <Menu class="ghost icon small" aria-label="Change {person.email}">
    view label() { <Icon name={icons.ellipsis}/> }
    if not person.is_blocked {
      <MenuItem on.click={on.place()}>"Choose their apartment"</MenuItem>
    }
    if person.lodging.household_id is not none {
      <MenuItem on.click={move_out()}>"They've moved out"</MenuItem>
    }
    if not person.is_me {
      if person.lodging.role is :steward {
        <MenuItem on.click={await Server.people.set_role(person.id, :tenant)}>
          "Remove as steward"
        </MenuItem>
      } else {
        <MenuItem on.click={appoint()}>"Make a steward"</MenuItem>
      }
      if person.is_blocked {
        <MenuItem on.click={await Server.people.set_blocked(person.id, false)}>"Unblock"</MenuItem>
      } else {
        <MenuItem on.click={block()}>"Block this account"</MenuItem>
      }
    }
  </Menu>
}
