// The rows that the server saves. A form shows the message that follows each `where`.

pub type Name = Text
  where not it.is_blank() and it.char_count() <= 80, "Enter a name of up to 80 characters."

pub type Line = Text where it.char_count() <= 80, "Keep this to 80 characters."
pub type Paragraph = Text where it.char_count() <= 2_000, "Keep this to 2,000 characters."

// What people say about themselves.
pub data Profile { name: Name, craft: Line = "", place: Line = "", about: Paragraph = "" }

pub type InvitedAs = guest | founder

pub data Person {
  profile: Profile,
  invited_as: InvitedAs,
  invited_at: Moment,
  has_left: Bool = false,
}
