// The email addresses at which someone can be added.
import json
import settings
import smtp
import server/account as accounts

// Browsers and relays don't agree on how to spell any other address, so its mail could reach a
// stranger, or its owner be unable to sign in.
pub type Address = Text
  where it.bytes.is_ascii(),
    "Type the address in plain ASCII. For a domain with accents, use its xn-- form."

// Why nobody can be added at this address, or none if they can. Spaces around it are ignored.
pub fn refusal_of(typed: Str) -> LogLine? {
  // This reads it as a call's argument is read, which gives Address's own message.
  address = json.decode<Address>(json.encode(typed)) catch e { return e.reason }
  if has_impossible_domain(address.trim()) { return "That address's domain isn't valid." }
  none
}

// An account can have a domain such as example-.com, but no browser's email field takes one, and no
// mail goes to it.
fn has_impossible_domain(address: Str) -> Bool {
  accounts.is_email(address)
    and address.cut('@').1 is some(domain)
    and smtp.Address.parse("anyone@{domain}") is none
}

// Refuses a first coordinator who couldn't sign in.
pub fn check_admin_email() {
  given = settings.text("ADMIN_EMAIL") else return
  if refusal_of(given) is some(reason) { fail settings.invalid("ADMIN_EMAIL", reason) }
}
