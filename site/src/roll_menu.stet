// What a coordinator can do to someone else's account.
import icons { Icon }
import router
import widgets/dialog
import widgets/menus { Menu, MenuItem }
import widgets/toasts
import ../../src/people { Entry }
import ../../src/roll

pub view RollMenu(person: Entry) {
  <Menu>
    view label() { "Manage" <Icon name={icons.chevron_down}/> }
    if person.standing is :member {
      <MenuItem on.click={await Server.roll.set_coordinator(person.id, not person.is_coordinator)}>
        if person.is_coordinator { "Remove as coordinator" } else { "Make a coordinator" }
      </MenuItem>
    }
    if person.standing is :left {
      <MenuItem on.click={await Server.roll.set_left(person.id, false)}>"Bring back"</MenuItem>
    } else {
      if not person.has_accepted {
        <MenuItem on.click={await invite_again(person)}>"Send a new invitation"</MenuItem>
        <MenuItem on.click={await delete_invitation(person)}>"Delete the invitation"</MenuItem>
      }
      <MenuItem on.click={await mark_as_left(person)}>"Mark as having left"</MenuItem>
    }
  </Menu>
}

fn invite_again(person: Entry) {
  await Server.roll.invite_again(person.id)
  toasts.show("A new invitation is on its way.", kind: :success)
}

fn delete_invitation(person: Entry) {
  question = "Delete {person.profile.name}'s invitation?"
  if await dialog.confirm(question, accept: "Delete", is_destructive: true) {
    await Server.roll.delete_invitation(person.id)
    router.replace("/people")
  }
}

fn mark_as_left(person: Entry) {
  question = "Has {person.profile.name} left?"
  var detail = if person.standing is :member {
    "They'll be signed out, and their vouches will stop counting. Any concern of theirs stays open, since only they can withdraw it."
  } else {
    "They'll be signed out, and can't be admitted unless you bring them back."
  }

  if person.is_coordinator {
    detail += " Leaving ends their role as a coordinator, so they'd come back as an ordinary member."
  }

  if await dialog.confirm(question, detail, accept: "They've left", is_destructive: true) {
    await Server.roll.set_left(person.id, true)
  }
}
