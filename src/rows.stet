// The rows that the server saves. A form shows the message that follows each `where`.
import ./matching { Link }

pub type Name = Text
  where not it.is_blank() and it.char_count() <= 80, "Enter a name of up to 80 characters."

pub type Line = Text where it.char_count() <= 80, "Keep this to 80 characters."
pub type Paragraph = Text where it.char_count() <= 2_000, "Keep this to 2,000 characters."

// What people say about themselves.
pub data Profile { name: Name, craft: Line = "", place: Line = "", about: Paragraph = "" }

pub type InvitedAs = guest | founder

pub data Person {
  profile: Profile,
  invited_as: InvitedAs,
  invited_at: Moment,
  has_left: Bool = false,
}

pub type Title = Text
  where not it.is_blank() and it.char_count() <= 80, "Enter a title of up to 80 characters."

pub type Year = Int where 1_000 <= it <= 9_999, "Enter a year, such as 2026."
pub type Team = List<Text> where Set.of(it).size == it.size, "List each person only once."

pub data Project {
  title: Title,
  client: Line = "",
  year: Year,
  summary: Paragraph = "",
  team: Team = [],
}

pub type Citations = List<Text> where 1 <= it.size and Set.of(it).size == it.size

pub data Vouch { project_ids: Citations, note: Paragraph, given_at: Moment }

// This keeps the name, for when they're no longer on the team or their invitation is deleted.
pub data AskedMember { id: Text, name: Text }

// `members` has all that were on the team, including any who were spared the mail.
pub data Ask { members: List<AskedMember>, asked_at: Moment }

pub type ConcernText = Text
  where not it.is_blank() and it.char_count() <= 2_000, "Explain it in up to 2,000 characters."

pub data Concern { author_id: Text, text: ConcernText, raised_at: Moment }

// This keeps the project's title, so that it still makes sense if the project is deleted.
pub data CountedVouch { link: Link, project_title: Text }

pub data Notice {
  id: Text,
  vouches: List<CountedVouch>,  // the three that counted when it was given, for its mail
  given_by: Text,
  given_at: Moment,
  ends_at: Moment,
  has_ended: Bool = false,  // Screens go by this, which a job sets. An admission goes by the clock.
}

pub data Admission {
  vouches: List<CountedVouch>,
  admitted_by: Text,
  admitted_at: Moment,
  notice: Notice? = none,  // none if it's from before there were notices
}
