# Notes

## Open questions
None.

## Rules that always hold
Who may see and do what:
- A **visitor** can only sign in or reset a password. Everyone comes in by invitation.
- A **guest** sees how many of the three vouches they have, their own projects and teammates, and whom they've asked for a vouch. They don't see who vouched. Nothing that they're shown or sent depends on a notice, its mail or a concern, until they're admitted.
- A **member** sees every person, project, vouch, notice and open concern. They vouch and raise concerns.
- A **coordinator** is a member who also invites people, records projects, gives notice, admits guests and marks who has left. Only coordinators see email addresses.
- **Someone who has left** can't sign in.

Vouches:
- Only a member can vouch, and only for a guest. Nobody can add a citation of a project that they don't share with the guest, and a lapsed one never counts.
- A saved citation stays until its author unticks it or withdraws the vouch.
- A coordinator may vouch, and counts as one of the three like any other member.
- Nobody can give, change or withdraw a vouch in someone else's name.
- No member and no project counts twice toward the three.
- If three separate vouches can be picked from what's been cited, the app finds them.

Asking for a vouch:
- Only a guest with fewer than three vouches can ask, only about a project that they worked on, and only once for each. That holds if its title or its team changes, and if they ask twice at the same moment.
- Only members who worked on that project are emailed. The mail shows nobody else's address.
- Asking changes no vouch and no count.
- Neither the button, nor the names, nor a refusal tells a guest who vouched.

What a guest still needs:
- The number of projects that a guest is said to need could be enough, and no smaller number could.
- A member is named as no help for the next project just when a new project with them alone wouldn't raise what the guest could reach.
- This advice depends on who worked on what, and never on vouches or concerns. Only members read it.

Concerns:
- Only a member can raise a concern, in their own name, and only about a guest.
- No new concern takes a member past five open ones about a guest, even if several are sent at once. Nobody else's count toward that, and nor do those about other guests.
- A concern goes only when its author withdraws that very concern. A coordinator can't remove it, and nor does the limit or a change of role.
- A concern stays open when its author leaves. There's no override, but a coordinator can bring the author back to withdraw it.
- A guest is told nothing of a concern about them: not the name, the text, or that there is one. That holds after they're admitted too.
- A guest sees their true count, even if a long wait at "3 of 3" lets them guess at a concern.

Notices:
- A guest has one notice at most. Only a coordinator gives or cancels it, and nothing moves its end.
- Notice is for 3 to 30 whole days of 24 hours, and only of a guest with three separate vouches and no open concern.
- A notice lapses if the guest leaves, or if their count falls below three for any reason, before or after its end. Coming back or regaining three doesn't revive it.
- It stays through a concern, through any change that leaves three separate vouches, even a different three, and if whoever gave it leaves.
- An out-of-date screen never cancels a later notice.
- No mail mentions a concern that was raised, or shows anyone else's address.

Admission:
- Only a coordinator admits a guest, and only with three vouches from three different members on three different projects.
- Nobody is admitted before the end of a notice of at least three days, and they've been a guest with three separate vouches at every moment since it was given. It never happens by itself.
- Nobody is admitted while a concern about them is open, even one that was saved a moment earlier.
- A guest becomes a member in no other way, and the record of an admission is never changed.

People and projects:
- Only a coordinator records projects and who worked on them.
- A coordinator is trusted not to invite one person at two addresses, or record one project under two titles.
- Only a coordinator adds people, or marks them as having left. Only you can edit your profile.
- An invitation goes to the address that was typed, or to nobody.
- Only a coordinator makes or demotes a coordinator, and a guest can't be made one.
- Leaving ends a coordinator's role, and nobody comes back as one, even if they left under an earlier release. Whoever is brought back is an ordinary member, or a guest if they left as one, until a coordinator appoints them.
- A coordinator can invite founding members, who need no vouches. That ends for good at the first admission.
- Whoever runs the server can still add a coordinator at any time, by a new ADMIN_EMAIL, but can't promote a guest that way.

## Other rules
- A member has one vouch for each guest. It may cite several projects, and the app picks the one that helps most.
- A citation counts only while its author is still a member, and both people are on that project's team. If a team is corrected, a project is deleted or the author leaves, the count can drop. An admission that has been made stands.
- The author's form shows a lapsed citation ticked, as "Coral · no longer counts", even if they no longer share any project with the guest. It counts again if the team is put right. One whose project has been deleted stays too, as "A deleted project · no longer counts".
- While a guest has fewer than three, each project that they haven't asked about has "Ask for a vouch", if a member is on its team. That includes coordinators, and founders who haven't yet accepted. An ask about any other project is refused.
- An ask is of the members who are on the team at that moment. Each gets one email, which names the guest and the project and links to the guest's screen, unless they've already cited that project for the guest, or do so while the mail is waiting.
- A member who has cited the project is still named as asked, and still counts as someone to ask. So if everyone on a project has cited it, the guest can ask, and no mail is sent.
- The project's row then says who was asked, and the date in the reader's own time, even at 3 of 3. The names are in the order of its teammates. Anyone who has since been taken off the team comes last, under the name that they had when asked. The row fits a phone's screen.
- Mail about an ask stops if its reader has left or been taken off the team, if the guest has left or been admitted, or if the project has been deleted. It still goes out if that was undone between two tries, if the guest has reached three, or if the guest has been taken off the team.
- While a guest has fewer than three, "Who could add the next vouch" lists the members who could, and what they'd cite. If there are none but the work so far could give three, it says that no single vouch would help yet. Otherwise that heading is left out.
- When a guest's work so far couldn't give three vouches, "Work still needed" comes next. It tells members how many it could give, how many more projects they need, and who the next project can be with. Members who would be no help are named in the directory's order, which ignores capitals and accents.
- Only today's members count in that advice. That includes coordinators, and founders who haven't yet accepted their invitation. With fewer than three, it says instead that nobody can be admitted until there are three.
- A project can't be saved with another's title, so that one isn't recorded twice by mistake. Capitals, invisible characters, and the kind or number of spaces between words make no difference. Nor do accents on Latin and Greek letters, the dot on an i, straight or curly apostrophes and quotation marks, or the length of a dash.
- If an earlier release let two such titles in, both count until a coordinator renames or deletes one. Until then, an edit to either is only saved if it changes the title.
- People may share a name. In the team picker, both the choices and those already chosen show the person's email address after their name, and typing part of either finds them. It fits a phone's screen, even with a long address.
- A vouch and a concern are independent. A member may have both, and raising a concern never changes the guest's count.
- A concern can't be edited, and a withdrawn one is deleted.
- A member who already has five or more concerns open about a guest is refused another, and what they typed stays in the form. If an earlier release saved more than five, they all stay open, and each can be withdrawn.
- A guest's screen shows all of their concerns at once, however many there are.
- A coordinator who gives notice is offered 7 days. Any coordinator can cancel it, after confirming. A new notice has a full wait and new mail.
- Everyone who is a member when notice is given gets one email, including coordinators, and founders who haven't yet accepted. It names the guest and the three members and projects that counted then, gives the end in UTC, and links to the guest's screen.
- Everyone who is a coordinator when a notice ends gets one email saying so, even if the guest is on hold. Nobody is mailed when a notice is cancelled or lapses.
- Mail about a notice stops if its reader has left, or the notice has been cancelled or has lapsed. So it still goes out after the admission, and to a reader who left and was brought back between two tries.
- Mail about a notice or an ask that can't be sent is tried again, even if the relay refuses its address. It's given up 30 days after it was first due to be sent.
- While a notice stands, the guest's screen tells members "The notice hasn't yet been emailed to 5 members." The question that confirms the admission says the same, and both keep up while they're open. With nobody to count, neither says anything. It moves no end and refuses no admission.
- That warning counts those who were due the notice's first email and are members now, until the relay takes theirs. One that has been given up still counts, and so does one that stopped while its reader had left, if they're brought back. A notice from a release before the warning has none.
- On the board, a guest with three vouches and no open concern is under "Needs notice", "On notice" or "Ready to admit". While a notice stands, their card and screen show its end in the reader's own time, even on hold. The screen also says who gave it, and what has to happen next. Open screens move on when the end comes.
- If an admission is refused for want of a notice, or because it hasn't ended, that's only said when there's no other reason.
- An admission's record shows who gave notice, when, and when it ended. One from before there were notices says nothing of them.
- "How joining works" tells every guest that members get some days' notice first.
- A guest is emailed when they're admitted. Their vouches can't be changed after that, and they can read them like any member.
- A guest who has left can't be vouched for or admitted. Members still see their vouches and concerns, and a concern's author can withdraw it. If they come back, those all apply again.
- An invitation is refused unless its address is plain ASCII as it was typed, and what was typed stays in the form. Spaces around the address are dropped.
- Someone whom an earlier release invited at any other address signs in as they did before. Their invitation can be sent again, to the address that was saved.
- The server doesn't start with an ADMIN_EMAIL that isn't plain ASCII, even on data that it already has. It names the setting, and adds nobody.
- An invitation or an ADMIN_EMAIL is also refused if its domain can't exist, such as example-.com.
- An invitation can be deleted only until it's accepted, and only while no project, vouch or concern names that person.
- A coordinator can demote any other coordinator or mark them as having left, but can't do either to themselves.
- The question that confirms a coordinator's leaving says that it ends their role.
- Bringing back someone who is already back changes nothing.
