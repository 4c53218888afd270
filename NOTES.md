# Notes

## Open questions
- **Should a guest's screen show their concerns a page at a time?** Today it shows them all, and the limit of five doesn't remove those that an earlier release saved. With 10,000 of the longest, the home page opens on a server with 256 MB, but that guest's screen, where they're withdrawn, needs 512 MB.

## Rules that always hold
Who may see and do what:
- A **visitor** can only sign in or reset a password. Everyone comes in by invitation.
- A **guest** sees how many of the three vouches they have, and their own projects and teammates. They don't see who vouched, or anything about a concern.
- A **member** sees every person, project, vouch and open concern. They vouch and raise concerns.
- A **coordinator** is a member who also invites people, records projects, admits guests and marks who has left. Only coordinators see email addresses.
- **Someone who has left** can't sign in.

Vouches:
- Only a member can vouch, only for a guest, and only by citing projects that they both worked on.
- A coordinator may vouch, and counts as one of the three like any other member.
- Nobody can give, change or withdraw a vouch in someone else's name.
- No member and no project counts twice toward the three.
- If three separate vouches can be picked from what's been cited, the app finds them.

What a guest still needs:
- The number of projects that a guest is said to need could be enough, and no smaller number could.
- A member is named as no help for the next project just when a new project with them alone wouldn't raise what the guest could reach.
- This advice depends on who worked on what, and never on vouches or concerns. Only members read it.

Concerns:
- Only a member can raise a concern, in their own name, and only about a guest.
- No new concern takes a member past five open ones about a guest, even if several are sent at once. Nobody else's count toward that, and nor do those about other guests.
- A concern goes only when its author withdraws that very concern. A coordinator can't remove it, and nor does the limit or a change of role.
- A concern stays open when its author leaves. There's no override, but a coordinator can bring the author back to withdraw it.
- A guest is told nothing of a concern about them: not the name, the text, or that there is one. That holds after they're admitted too.
- A guest sees their true count, even if a long wait at "3 of 3" lets them guess at a concern.

Admission:
- Only a coordinator admits a guest, and only with three vouches from three different members on three different projects.
- Nobody is admitted while a concern about them is open, even one that was saved a moment earlier.
- A guest becomes a member in no other way, and the record of an admission is never changed.

People and projects:
- Only a coordinator records projects and who worked on them.
- A coordinator is trusted not to invite one person at two addresses, or record one project under two titles.
- Only a coordinator adds people, or marks them as having left. Only you can edit your profile.
- Only a coordinator makes or demotes a coordinator, and a guest can't be made one.
- Leaving ends a coordinator's role, and nobody comes back as one, even if they left under an earlier release. Whoever is brought back is an ordinary member, or a guest if they left as one, until a coordinator appoints them.
- A coordinator can invite founding members, who need no vouches. That ends for good at the first admission.
- Whoever runs the server can still add a coordinator at any time, by a new ADMIN_EMAIL, but can't promote a guest that way.

## Other rules
- A member has one vouch for each guest. It may cite several projects, and the app picks the one that helps most.
- A citation counts only while its author is still a member, and both people are on that project's team. If a team is corrected, a project is deleted or the author leaves, the count can drop. An admission that has been made stands.
- While a guest has fewer than three, "Who could add the next vouch" lists the members who could, and what they'd cite. If there are none but the work so far could give three, it says that no single vouch would help yet. Otherwise that heading is left out.
- When a guest's work so far couldn't give three vouches, "Work still needed" comes next. It tells members how many it could give, how many more projects they need, and who the next project can be with. Members who would be no help are named in the directory's order, which ignores capitals and accents.
- Only today's members count in that advice. That includes coordinators, and founders who haven't yet accepted their invitation. With fewer than three, it says instead that nobody can be admitted until there are three.
- A project can't be saved with another's title, so that one isn't recorded twice by mistake. Capitals, invisible characters, and the kind or number of spaces between words make no difference. If an earlier release let two such titles in, both count until a coordinator renames or deletes one.
- People may share a name. In the team picker, both the choices and those already chosen show the person's email address after their name, and typing part of either finds them. It fits a phone's screen, even with a long address.
- A vouch and a concern are independent. A member may have both, and raising a concern never changes the guest's count.
- A concern can't be edited, and a withdrawn one is deleted.
- A member who already has five or more concerns open about a guest is refused another, and what they typed stays in the form. If an earlier release saved more than five, they all stay open, and each can be withdrawn.
- A guest is emailed when they're admitted. Their vouches can't be changed after that, and they can read them like any member.
- A guest who has left can't be vouched for or admitted. Members still see their vouches and concerns, and a concern's author can withdraw it. If they come back, those all apply again.
- An invitation can be deleted only until it's accepted, and only while no project, vouch or concern names that person.
- A coordinator can demote any other coordinator or mark them as having left, but can't do either to themselves.
- The question that confirms a coordinator's leaving says that it ends their role.
- Bringing back someone who is already back changes nothing.
