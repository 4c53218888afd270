# Notes

## Open questions
None.

## Rules that always hold
Throughout, "members" includes coordinators, and founders who haven't yet accepted.

Who may see and do what:
- A **visitor** can only sign in or reset a password, and **someone who has left** can't sign in. Everyone comes in by an invitation, which goes to the address that was typed, or to nobody.
- A **guest** sees their true count, their own projects and teammates, and whom they've asked for a vouch. Nothing but the count tells them who vouched. Nothing that they're shown or sent depends on a notice, its mail or a concern, and even once admitted they're told of no concern about them.
- A **member** sees every person, project, vouch, notice and open concern, and the advice on what a guest still needs. Only you can edit your profile.
- A **coordinator** is a member, and vouches like any other. Only they add people, mark who has left, record projects, give or cancel notice, admit guests, make or demote coordinators, and see email addresses. A guest can't be made one.
- Leaving ends a coordinator's role. Whoever is brought back is an ordinary member, or a guest if they left as one, even if they left under an earlier release.
- Founders need no vouches, and can only be invited until the first admission. A new ADMIN_EMAIL can add a coordinator at any time, but can't promote a guest.

Vouches and asks:
- Only a member vouches, only for a guest, and only they can change or withdraw their vouch.
- No member and no project counts twice toward the three. If three separate vouches can be picked from what's been cited, the app finds them.
- A member can only add a citation of a project that they share with the guest. It lapses, and doesn't count, while its author has left, either person is off the team, or the project is deleted. It stays saved until its author unticks it or withdraws the vouch, so it counts again if that's put right.
- Only a guest with fewer than three can ask for a vouch, and only once for each project that they worked on, even if its title or team changes. Only members on that team are emailed, and no vouch or count changes.
- The number of projects that a guest is said to need could be enough, and no smaller number could. A member is named as no help just when a new project with them alone wouldn't raise what the guest could reach. That advice never depends on vouches or concerns.

Concerns:
- Only a member raises a concern, in their own name, and only about a guest. It changes no count, and they may vouch as well.
- A concern is never edited, and is deleted only when its author withdraws that very one. It stays open if they leave or change role, though a coordinator can bring them back to withdraw it.
- No new concern takes a member past five of their own that are open about one guest, even if several are sent at once. What they typed stays in the form. If an earlier release saved more, those stay open until they're withdrawn.

Notice and admission:
- Notice is for 3 to 30 whole days of 24 hours, and only of a guest with three separate vouches and no open concern. A guest has one at most, nothing moves its end, and an out-of-date screen never cancels a later one.
- A notice lapses for good if the guest leaves or their count falls below three, before or after its end. It stays through a concern, a change to a different three, and the leaving of whoever gave it.
- A guest only becomes a member when a coordinator admits them, with three separate vouches, after their notice has ended. Nobody is admitted while a concern about them is open, even one that was saved a moment earlier.
- An admission stands, and its record is never changed.
- No mail mentions a concern that was raised, or shows anyone else's address.

## Other rules
Screens give dates and times in the reader's own zone.

Vouches and asks:
- A member has one vouch for each guest. It may cite several projects, and the app picks the one that helps most. After the admission it can't be changed, and the new member can read it.
- The author's form shows a lapsed citation ticked, as "Coral · no longer counts" or "A deleted project · no longer counts", even if they share no project with the guest any more.
- "Ask for a vouch" is offered on just the projects that can be asked about, which need a member on the team. An ask is of all the members on it at that moment, including any who have already cited it. The project's row then gives their names and the date, even at 3 of 3, and fits a phone. The names are in the team's order, and anyone since taken off it comes last, under the name that they had then.
- While a guest has fewer than three, "Who could add the next vouch" lists the members who could, and what they'd cite. If there are none but the work so far could give three, it says that no single vouch would help yet. Otherwise that heading is left out.
- When the work so far couldn't give three, "Work still needed" says how many it could give, how many more projects are needed, and who would be no help. Those are named in the directory's order, which ignores capitals and accents. With fewer than three members, it says instead that nobody can be admitted until there are three.

Notice and admission:
- A coordinator who gives notice is offered 7 days. Any coordinator can cancel it, after confirming, and a new one has a full wait and new mail. "How joining works" tells every guest that members get some days' notice.
- On the board, a guest with three vouches and no open concern is under "Needs notice", "On notice" or "Ready to admit". While a notice stands, their card and screen show its end, even on hold. The screen also says who gave it and what has to happen next, and open screens move on when the end comes.
- A notice is refused first for one that already stands, then for a concern, and then for the count. An admission is refused for a concern before the count, and for its notice only when there's no other reason.
- The question that confirms the first admission says that no more founders can be invited.
- An admission's record shows who gave notice, when, and when it ended, unless it's from before there were notices.

Mail:
- Each member who is asked for a vouch gets one email, which names the guest and the project and links to the guest's screen, unless they've already cited that project for the guest. Waiting mail stops if they cite it, leave or are taken off the team, if the guest leaves or is admitted, or if the project is deleted.
- Everyone who is a member when notice is given gets one email. It names the guest and the three members and projects that counted then, gives the end in UTC, and links to the guest's screen. Everyone who is a coordinator at the end gets one, even if the guest is on hold. Nobody is told of a notice that's cancelled or lapses.
- Waiting mail about a notice stops if its reader has left, or the notice is cancelled or lapses, but not at the admission. For a notice or an ask, what's undone between two tries stops nothing.
- The warning, as in "The notice hasn't yet been emailed to 5 members.", counts those who were due its first email and are members now, until the relay takes theirs. So mail that was given up or stopped still counts. It keeps up on an open screen or question, is left out when there's nobody to count, and refuses no admission. A notice from a release before the warning has none.
- While the mail settings are incomplete, inviting, sending a new invitation and asking for a password link are refused.

People and projects:
- An address is refused, in an invitation or as ADMIN_EMAIL, if it isn't plain ASCII as it was typed, or if its domain can't exist, such as example-.com. The form keeps what was typed, and drops spaces around an address. The server names the setting and doesn't start, even on data that it already has. Someone whom an earlier release invited at an address that isn't plain ASCII can sign in, and be sent a new invitation there.
- An invitation can be deleted only until it's accepted, and only while no project, vouch or concern names that person.
- A coordinator can demote any other coordinator or mark them as having left, but can't do either to themselves. The question that confirms a coordinator's leaving says that it ends their role. Bringing back someone who is already back changes nothing.
- A guest who has left can't be vouched for or admitted. Members still see their vouches and concerns, a concern's author can withdraw it, and those all apply again if the guest comes back.
- People may share a name. The team picker shows each person's address after their name, finds them by part of either, and fits a phone.
- If an earlier release saved two projects with the same title, both count until a coordinator renames or deletes one. Until then, an edit to either is only saved if it changes the title.
