# Reviews

## 2027-01-08, of a00f4d7
One small bug. I found no wrong count, no way past a concern or a notice, and no concern that reached a guest.

### What I tried
I read the server and the page, ran the built server with a mail relay of my own and Chromium, and used scenes for waits of days.
- **Strangers:** a visitor and a guest calling members' exports, a guest's live connection while concerns and notices came and went, and a guest taking over a browser that had a half-typed concern.
- **Repeats and races:** 16 asks at once, 16 concerns at once, two editors of one team, a second invitation in other capitals, ADMIN_EMAIL at an invited guest's address, and Back while a question was open.
- **Mail:** `kill -9` with mail waiting, an outage of 29 days, and 12 refused addresses (421, 450, 451, 452 and 550) among 24 good ones, whose mail took 3 seconds at most.
- **Odd text and size:** names and titles in several scripts, and 600 people on 2,000 projects, where no call took over 0.1 s. With 100 more projects that everyone was on, a guest's screen took 2.3 s.
- **Not tried:** earlier releases' data, and so README.md's case of 10,000 old concerns.

### Bugs
1. **A Turkish or Greek title can be recorded again in capitals, and then counts twice.**
   - Input: a coordinator records "Işık", and then "IŞIK", with the same team. Ann cites the first for a guest, Bo cites the second, and Cy cites another project.
   - Right answer: the second is refused with "There's already a project called Işık.", as "OTHER" is after "Other". NOTES.md says that a project can't be saved with another's title, and that capitals make no difference.
   - What it did: saved both with no warning. The guest had 3 of 3, and notice was given. It also saves both of "Kırmızı" and "KIRMIZI", "İzmir signs" and "izmir signs", and "Οδός" and "ΟΔΟΣ".

One flaw is only in the looks. For a guest called "María Fernanda Rodríguez de la Cruz Hernández", a coordinator's Admit button runs off a phone that's 390 pixels wide, and the page scrolls sideways.

### For the owner to decide
I saw each of these. The rules allow them or leave them open, but each could hurt someone.
1. **A guest can be admitted before any member has been mailed.** With the relay down for all of a 3-day notice, the admission went through, and the notices arrived days after it. README.md warns of this, but no screen says that mail is stuck. Giving notice and asking also succeed on a server with no mail settings, where inviting is refused.
2. **A guest chooses the name that members are told.** One who renamed themselves to the invisible U+200E was announced as "Notice:   may be admitted". Such a name also leaves a blank card on the board. Any other name works too, so a member with a concern may not recognize them. The name "Pay dues at https://evil.example/x . Gil" began the subject and the text of an ask's mail.
3. **A guest's count can show who vouched.** A guest whose only project is with Ann sees 1 of 3, and so knows that she did. Members aren't told that. This bears on the open question in NOTES.md.
4. **The welcome mail is lost more easily than a notice or an ask.** It never came after one refusal with 550, or after an outage of 74 hours, though it did after 70. It's the only mail that tells a guest that they're in, and README.md doesn't give its limit.
5. **A guest can be told "You asked Ann" though Ann never hears of it, and can't ask again.** Ann was off the team for an hour while the relay was down. She was put back before the relay returned, and got no mail.
6. **A concern outlives its author's leaving,** and the coordinator can't remove it. If the author never comes back, that guest can never be admitted, and is never told.
7. **The trust in a coordinator covers honest slips too.** "Ann's site" and "Ann’s site", which differ as a laptop's and a phone's keyboards do, are saved as two projects. A guest with six open concerns was invited again under the same name at hana+2@example.com, and after three new vouches notice was given, with no warning.
