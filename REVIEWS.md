# Reviews

## 2027-01-08, of a00f4d7
One small bug. I found no wrong count, no way past a concern or a notice, and no concern that reached a guest.

### What I tried
I read the server and the page, ran the built server with a mail relay of my own and Chromium, and used scenes for waits of days.
- **Strangers:** a visitor and a guest calling members' exports, a guest's live connection while concerns and notices came and went, and a guest taking over a browser that had a half-typed concern.
- **Repeats and races:** 16 asks at once, 16 concerns at once, two editors of one team, a second invitation in other capitals, ADMIN_EMAIL at an invited guest's address, and Back while a question was open.
- **Mail:** `kill -9` with mail waiting, an outage of 29 days, and 12 refused addresses (421, 450, 451, 452 and 550) among 24 good ones, whose mail took 3 seconds at most.
- **Odd text and size:** names and titles in several scripts, and 600 people on 2,000 projects, where no call took over 0.1 s. With 100 more projects that everyone was on, a guest's screen took 2.3 s.
- **Not tried:** earlier releases' data, and so README.md's case of 10,000 old concerns.

### Bugs
1. **A Turkish or Greek title can be recorded again in capitals, and then counts twice.**
   - Input: a coordinator records "Işık", and then "IŞIK", with the same team. Ann cites the first for a guest, Bo cites the second, and Cy cites another project.
   - Right answer: the second is refused with "There's already a project called Işık.", as "OTHER" is after "Other". NOTES.md says that a project can't be saved with another's title, and that capitals make no difference.
   - What it did: saved both with no warning. The guest had 3 of 3, and notice was given. It also saves both of "Kırmızı" and "KIRMIZI", "İzmir signs" and "izmir signs", and "Οδός" and "ΟΔΟΣ".

One flaw is only in the looks. For a guest called "María Fernanda Rodríguez de la Cruz Hernández", a coordinator's Admit button runs off a phone that's 390 pixels wide, and the page scrolls sideways.

### For the owner to decide
I saw each of these. The rules allow them or leave them open, but each could hurt someone.
1. **A guest can be admitted before any member has been mailed.** With the relay down for all of a 3-day notice, the admission went through, and the notices arrived days after it. README.md warns of this, but no screen says that mail is stuck. Giving notice and asking also succeed on a server with no mail settings, where inviting is refused.
2. **A guest chooses the name that members are told.** One who renamed themselves to the invisible U+200E was announced as "Notice:   may be admitted". Such a name also leaves a blank card on the board. Any other name works too, so a member with a concern may not recognize them. The name "Pay dues at https://evil.example/x . Gil" began the subject and the text of an ask's mail.
3. **A guest's count can show who vouched.** A guest whose only project is with Ann sees 1 of 3, and so knows that she did. Members aren't told that. This bears on the open question in NOTES.md.
4. **The welcome mail is lost more easily than a notice or an ask.** It never came after one refusal with 550, or after an outage of 74 hours, though it did after 70. It's the only mail that tells a guest that they're in, and README.md doesn't give its limit.
5. **A guest can be told "You asked Ann" though Ann never hears of it, and can't ask again.** Ann was off the team for an hour while the relay was down. She was put back before the relay returned, and got no mail.
6. **A concern outlives its author's leaving,** and the coordinator can't remove it. If the author never comes back, that guest can never be admitted, and is never told.
7. **The trust in a coordinator covers honest slips too.** "Ann's site" and "Ann’s site", which differ as a laptop's and a phone's keyboards do, are saved as two projects. A guest with six open concerns was invited again under the same name at hana+2@example.com, and after three new vouches notice was given, with no warning.

## 2027-01-08, of 00c103a
A second review of the same code, where the first didn't look. Two small bugs, both with addresses that aren't plain ASCII. I found no wrong count, no way past a concern or a notice, and no concern that reached a guest.

### What I tried
I ran the built server with a mail relay of my own and Chromium 156, and used scenes for waits of days.
- **Earlier releases:** I built abbb2cd, 090046c and 99566bd, saved data with each, killed it with mail waiting, and started today's server on that. Nothing was lost, and the mail went out. After an ask, each old release refused the data and left it whole.
- **10,000 old concerns** of 2,000 emoji each: the guest's screen opened with 512 MB and was refused with 256 MB, as README.md says. Chromium took about 45 seconds to show it.
- **Stored data:** a second server on the same folder, a folder reached through a link, writes with no room, and files that were missing, altered or cut short. Each worked or was refused, except that a journal cut inside its last change lost that concern, which only the log said.
- **Forms:** a reload or Back in the middle of a vouch, a concern and a project, a vouch withdrawn in another tab during an edit, and a session that ended with a concern on screen, after which a guest signed in.
- **Secrets:** a guest's cookies, reply headers and server-drawn pages, before and after a notice and a concern.
- **Odd text:** 22 odd addresses, and 15 odd names, such as NUL, `</script>` and a mail header's own encoding.
- **Mail, time and size:** a slow relay while a notice was cancelled and while the server stopped, three far time zones, and 1,400 people on 2,000 projects. A notice reached 1,204 members, once each, in about 4 seconds, and each of five screens opened within 2.
- **Not tried:** other browsers, and README.md's Dockerfile and out/backup, since `stet deploy docker` needs a tool that this copy of Stet lacks. `stet release` passed, but its `--verify` needs another.

### Bugs
1. **An invitation to a domain with ß is mailed to a different domain.**
   - Input: in Chromium, a coordinator invites a founder at jo@straße.example.
   - Right answer: the link goes to that address, which a relay knows as jo@xn--strae-oqa.example, or the form refuses it. Whoever gets the link becomes that person, and the domain with "ss" can be someone else's.
   - What it did: the form showed the address as typed, but the link went to jo@strasse.example. I set a password with it, and signed in there as a member. A direct call to the server with such an address mails the right domain.
2. **A first coordinator whose address has an accent can't sign in.**
   - Input: start a new server with ADMIN_EMAIL=cora@müller.example, and sign in with that and ADMIN_PASSWORD in Chromium.
   - Right answer: she's signed in, as README.md says, or the server refuses the setting.
   - What it did: it started with no warning about the address, and the form said "Those details don't match an account." "Forgot your password?" sent nothing. With jörg@example.com, the form can't be sent at all. Starting with ADMIN_EMAIL=cora@xn--mller-kva.example does let her in.
   - Likewise, someone who is invited at max@müller.example is shown as max@xn--mller-kva.example. Typing their address in the team picker gives "Nobody has that name or address", though NOTES.md says that it finds them.

### For the owner to decide
I saw each of these. They're in addition to the seven above.
1. **Editing a vouch's note can cost the guest a vouch.** Ann cited Atlas and Coral, and Gil had 3 of 3. He was taken off Coral by mistake, Ann changed only her note, and he was put back. He then had 2, where without her edit he had 3 again. Saving drops a citation that has lapsed, and the form doesn't say so.
2. **A founder can be given notice that they can't act on.** Dev hadn't accepted within the week, and was mailed a 3-day notice. His invitation had expired and "Forgot your password?" sent nothing, so he couldn't raise a concern without a new invitation from a coordinator. The notice doesn't tell him that.
3. **A founder's mistyped address can't be put right after the first admission.** No address can be changed, so the only way is to delete the invitation and send another. The question is just "Delete Dev's invitation?", and inviting him again as a founder is then refused.
4. **Unsaved changes to a team are lost with no warning.** A coordinator added Hana to a team, followed a link and pressed Back, and Hana was gone. After a reload, the page quoted a title that had been typed, but said nothing of the team. An address that's typed in the picker and not chosen is also ignored by "Save project".
