// Small pieces that several screens draw.
import avatar { Avatar }
import ../../src/people { Entry }

pub view PersonLink(id: Str, name: Str, ...a) {
  <a class="person" href="/people/{id}" ...>
    <Avatar name={name} aria-hidden="true"/><span>{name}</span>
  </a>
}

pub fn standing_of(entry: Entry) -> Text {
  match entry.standing {
    :guest => "Guest"
    :member => if entry.is_coordinator { "Coordinator" } else { "Member" }
    :left => "Has left"
  }
}

// Joins the facts that aren't blank, as in "Lettering · Porto".
pub fn byline(facts: [Str]) -> Text { facts.filter(fact => not fact.is_blank()).join(" · ") }
