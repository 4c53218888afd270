import test_tabs { css, open_tab }
import server/scenarios
import ./helpers { guest, sign_in_by_form }
import ./main { play, play_without_settings }

with scenarios, test_tabs

test "signing in takes the right password, which its owner can change" {
  play(() => {
    (_, tab) = (guest("Gil"), open_tab("/"))
    sign_in_by_form(tab, "Gil", "a-wrong-one")
    expect tab.is_visible("Those details don't match an account.")
    expect not tab.has_text(css("body"), "no coordinator yet")
    sign_in_by_form(tab, "Gil", "a-password")
    tab.click("Your account")
    tab.type("Current password", "a-password")
    tab.type("New password", "another-password")
    tab.click("Change password")
    expect tab.is_visible("Your password has been changed.")
  })
}

test "people edit their own profile, but can't leave their name blank" {
  play(() => {
    gil = guest("Gil")
    tab = gil.open_tab("/account")
    tab.type("Name", " ")
    tab.type("Craft", "Lettering")
    tab.type("Based in", "Porto")
    tab.click("Save profile")
    expect tab.is_visible("Enter a name of up to 80 characters.")
    tab.type("Name", "Gil Reis")
    tab.click("Save profile")
    expect gil.send(Server.account.me()).profile
      == Profile { name: "Gil Reis", craft: "Lettering", place: "Porto" }
  })
}

test "a server with no settings starts, and says how to add a coordinator" {
  play_without_settings(() => {
    expect open_tab("/").has_text(css("body"), "This collective has no coordinator yet.")
  })
}
