// The email addresses at which someone can be added.
import settings
import smtp
import server/account

// Browsers and relays don't agree on how to spell any other address, so its mail could reach a
// stranger, or its owner be unable to sign in.
pub type Address = Text
  where it.bytes.is_ascii(),
    "Type the address in plain ASCII. For a domain with accents, use its xn-- form."

// An account can have a domain such as example-.com, but no browser's email field takes one, and no
// mail goes to it.
pub fn has_impossible_domain(address: Str) -> Bool {
  account.is_email(address)
    and address.cut('@').1 is some(domain)
    and smtp.Address.parse("anyone@{domain}") is none
}

// Refuses a first coordinator who couldn't sign in.
pub fn check_admin_email() {
  given = settings.text("ADMIN_EMAIL") else return
  address = Address.of(copy Str(given)) else fail settings.invalid(
    "ADMIN_EMAIL",
    "Type the address in plain ASCII. For a domain with accents, use its xn-- form.",
  )
  if has_impossible_domain(address.trim()) {
    fail settings.invalid("ADMIN_EMAIL", "That address's domain isn't valid.")
  }
}
