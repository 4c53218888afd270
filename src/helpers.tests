// The people and the steps that scenes share. There are two casts, at the end of this file:
// - Start with `studio()`, where everyone worked on everything.
// - Use `collective()` if it matters who is asked or mailed. Its teams differ, and it has someone
//   who has left and someone who hasn't accepted.
import calls { Edit, ExportCall, Seen }
import test_tabs { BrowserTab, css }
import server/scenarios {
  Behavior, Checkpoint, TestClient, anonymous, as_user, becomes_true, checkpoint, last_as_reply,
  set_peer_behavior, wait,
}
import ./account { Profile }
import ./admissions
import ./asks
import ./notices
import ./people
import ./progress { OwnProject }
import ./projects { Details }
import ./reset
import ./roll { Invitation, InvitedAs }
import ./vouches { Backing }

// ## People

// Someone who is signed in.
pub data Actor { id: Text, client: TestClient }

pub fn Actor.send<R: Owned>(self, call: ExportCall<R>) -> R { @client.send(call) }
pub fn Actor.open_tab(self, path: Str) -> BrowserTab { @client.open_tab(path) }

// The settings in `play` add her.
pub fn coordinator() -> TestClient { signed_in("Cora") }

// Cora again, for a scene in which she's on a team. Her profile's name is "Coordinator".
pub fn working_coordinator() -> Actor {
  client = coordinator()
  own = client.send(Server.people.list()).first_where(it => it.is_me) else panic("she's a member")
  Actor { id: own.id, client }
}

pub fn founder(name: Str) -> Actor { invite(name, :founder).accept() }
pub fn guest(name: Str) -> Actor { invite(name, :guest).accept() }

pub fn invitation(name: Str, invited_as: InvitedAs) -> Invitation {
  Invitation { name, email: address_of(name), craft: "", invited_as }
}

// Someone who has been mailed an invitation.
pub data Invitee { name: Text, id: Text, code: Text }

fn invite(name: Str, invited_as: InvitedAs) -> Invitee {
  since = checkpoint()
  id = coordinator().send(Server.roll.invite(invitation(name, invited_as)))
  Invitee { name, id, code: mailed_code(name, since) }
}

pub fn Invitee.accept(self) -> Actor {
  anonymous().send(Server.reset.set_password(@code, "a-password"))
  Actor { id: @id, client: signed_in(@name) }
}

fn address_of(name: Str) -> Text { "{name.lower_ascii()}@example.com" }

pub fn signed_in(name: Str) -> TestClient {
  signing_in = Server.account.sign_in(address_of(name), "a-password")
  as_user(name).with_login(anonymous().post_call(signing_in))
}

pub fn sign_in_by_form(tab: BrowserTab, name: Str, password: Str) {
  tab.type("Email", address_of(name))
  tab.type("Password", password)
  tab.click("Sign in")
}

pub fn Actor.rename(self, name: Str) {
  saved = @send(Server.account.me()).profile
  _ = @send(Server.account.edit_profile(Edit.of(saved, Profile { name })))
}

// Only a real browser rewrites an address that's typed. Asking about layout moves a test to one.
pub fn in_chromium(tab: BrowserTab) -> BrowserTab {
  expect not tab.overflows_horizontally(css("html"))
  tab
}

// ## Mail

// The address that each mail was sent to.
pub fn recipients(since: Checkpoint) -> List<Text> {
  wait(30s)
  since.outgoing_calls("MAIL").map(it => Text(it.text["MAIL ".size..].cut(' ').0))
}

// Waits for a mail to them, and returns the text of the newest.
pub fn mail_to(name: Str, since: Checkpoint) -> Text {
  to_them: Text = "MAIL {address_of(name)}"
  expect becomes_true(20s, () => not since.outgoing_calls(to_them).is_empty())
  copy last_as_reply(since.outgoing_calls(to_them)).body
}

// Who has been mailed, by name, once for each mail whose subject has that text.
pub fn readers(since: Checkpoint, about: Str = "") -> List<Text> {
  wait(30s)
  mails = since.outgoing_calls("MAIL").filter(it => it.header("subject").contains(about))
  mails.map(it => Text(it.text["MAIL ".size..].cut('@').0)).sorted()
}

// The relay says that there's no such mailbox, and takes everyone else's mail.
pub fn refuse_mail_to(name: Str) {
  set_peer_behavior("smtp", Behavior { response: :status(550), path: address_of(name) })
}

// An invitation or a reset begins with a link that ends in its code.
pub fn mailed_code(name: Str, since: Checkpoint) -> Text {
  Text(mail_to(name, since).lines()[0].cut('#').1 else panic("the mail has no code"))
}

// ## Projects and vouches

// Records a project, and returns its id.
pub fn project_of(title: Str, team: List<Text>) -> Text {
  coordinator().send(Server.projects.record(Details { title, year: 2026, team }))
}

pub fn details_of(project_id: Str) -> Details {
  coordinator().send(Server.projects.one(project_id)).details
}

pub fn set_team(project_id: Str, team: List<Text>) {
  cora = coordinator()
  saved = cora.send(Server.projects.one(project_id)).details
  _ = cora.send(Server.projects.correct(project_id, Edit.of(saved, Details { ..saved, team })))
}

pub fn delete_project(id: Str) {
  coordinator().send(Server.projects.delete(id, Seen.of(details_of(id))))
}

// The call that gives someone's first vouch.
pub fn vouching(candidate: Actor, project_ids: List<Text>) -> ExportCall<Backing> {
  Server.vouches.give(candidate.id, Edit.of(Backing {}, Backing { project_ids }))
}

// Gives a vouch, or replaces the one that's there.
pub fn Actor.vouch(self, candidate: Actor, project_ids: List<Text>, note: Str = "") {
  saved = @send(Server.vouches.mine(candidate.id)).backing
  _ = @send(Server.vouches.give(candidate.id, Edit.of(saved, Backing { project_ids, note })))
}

pub fn Actor.withdraw_vouch(self, candidate: Actor) {
  saved = @send(Server.vouches.mine(candidate.id)).backing
  @send(Server.vouches.withdraw(candidate.id, Seen.of(saved)))
}

// The count that a guest is sent.
pub fn Actor.vouch_count(self) -> Int { @send(Server.progress.mine()).count }

// ## Asks

pub fn Actor.own_project(self, title: Str) -> OwnProject {
  @send(Server.progress.mine()).projects.first_where(it => it.title == title)
    else panic("they aren't on that project")
}

pub fn Actor.ask(self, title: Str) { @send(Server.asks.ask(@own_project(title).handle)) }

// ## Notices and admission

// Gives the shortest notice, and lets it run out.
pub fn serve_notice(candidate: Actor) {
  coordinator().send(Server.notices.give(candidate.id, 3))
  wait(72h + 2s, jumps: 3)
}

pub fn notice_of(candidate: Actor) -> notices.Shown? {
  coordinator().send(Server.admissions.readiness(candidate.id)).notice
}

// The call that admits a guest, from a screen that the coordinator opens now.
pub fn admitting(candidate: Actor) -> ExportCall<()> {
  counted = coordinator().send(Server.admissions.readiness(candidate.id)).counted
  Server.admissions.admit(candidate.id, Seen.of(counted))
}

// What a guest's screen says of their next vouch and project, with the headings, from the top down.
pub fn hints_on(tab: BrowserTab) -> List<Text> {
  tab.texts(css(".openings > :is(h2, p), .openings li :is(.person > span:last-child, .muted)"))
}

// ## The studio

// Three members and a guest, Gil, who all worked on three projects. Nobody has vouched yet.
pub data Studio {
  ann: Actor,
  bo: Actor,
  cy: Actor,
  gil: Actor,
  atlas: Text,
  birch: Text,
  coral: Text,
}

pub fn studio() -> Studio {
  (ann, bo, cy, gil) = (founder("Ann"), founder("Bo"), founder("Cy"), guest("Gil"))
  team: List<Text> = [ann.id, bo.id, cy.id, gil.id]
  atlas = project_of("Atlas", team)
  birch = project_of("Birch", team)
  coral = project_of("Coral", team)
  Studio { ann, bo, cy, gil, atlas, birch, coral }
}

pub fn Studio.give_three_vouches(self) {
  @ann.vouch(@gil, [@atlas])
  @bo.vouch(@gil, [@birch])
  @cy.vouch(@gil, [@coral])
}

// Gil has three, but only while Ann's second citation counts.
pub fn Studio.rest_three_on_coral(self) {
  @ann.vouch(@gil, [@atlas, @coral])
  @bo.vouch(@gil, [@birch])
  @cy.vouch(@gil, [@atlas])
}

pub fn Studio.make_ready(self) {
  @give_three_vouches()
  serve_notice(@gil)
}

// ## The collective

// Cora coordinates. Ann, Bo, Amara and Dev are founders, though Dev hasn't accepted, and Lee has
// left. Gil and Hana are guests. Nobody has vouched yet.
pub data Collective {
  cora: Actor,
  ann: Actor,
  bo: Actor,
  amara: Actor,
  dev: Invitee,
  gil: Actor,
  hana: Actor,
  ferry: Text,
  atlas: Text,
  solo: Text,
}

pub fn collective() -> Collective {
  cora = working_coordinator()
  cora.rename("Cora")
  dev = invite("Dev", :founder)
  (ann, bo, amara, lee) = (founder("Ann"), founder("Bo"), founder("Amara"), founder("Lee"))
  (gil, hana) = (guest("Gil"), guest("Hana"))
  cora.send(Server.roll.set_left(lee.id, true))
  ferry = project_of("Ferry", [ann.id, bo.id, gil.id, hana.id, lee.id])
  atlas = project_of("Atlas", [cora.id, dev.id, gil.id])
  _ = project_of("Zine", [gil.id, hana.id, lee.id])
  solo = project_of("Solo", [amara.id, hana.id])
  Collective { cora, ann, bo, amara, dev, gil, hana, ferry, atlas, solo }
}

// Gil gets three vouches, each on a new project, and Hana gets two.
pub fn Collective.give_vouches(self) {
  for (member, title) in [(@ann, "Birch"), (@bo, "Coral"), (@amara, "Dune")] {
    member.vouch(@gil, [project_of(title, [member.id, @gil.id])])
  }

  @ann.vouch(@hana, [@ferry])
  @amara.vouch(@hana, [@solo])
}

pub fn Collective.dev_as_coordinator(self) -> Actor {
  dev = @dev.accept()
  @cora.send(Server.roll.set_coordinator(dev.id, true))
  dev
}

// Cora gives notice about Gil.
pub fn Collective.give_notice(self, days: notices.Days) -> notices.Shown {
  @cora.send(Server.notices.give(@gil.id, days))
  notice_of(@gil) else panic("it has just been given")
}
