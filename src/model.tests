// Compares the running server with a slow, plain model of NOTES.md. The model shares nothing with
// the code or its claims, so it would also notice a mistake that those two had in common.
import calls { Seen }
import random
import test_tabs
import server/scenarios {
  Checkpoint, TestClient, checkpoint, kill, move_clock, set_peer, start, wait,
}
import ./access
import ./account
import ./admissions { Stage }
import ./asks
import ./board { OwnPart }
import ./concerns
import ./guests { Case }
import ./helpers {
  Actor, admitting, coordinator, founder, guest, hints_on, notice_of, project_of, readers,
  refuse_mail_to, set_team, signed_in, working_coordinator,
}
import ./main { play }
import ./notices
import ./progress { Progress }
import ./roll
import ./vouches

with scenarios, test_tabs

// ## The model
// It knows people and projects by name.

const founders: List<Text> = ["Ann", "Bo", "Cy", "Di"]
const invited: List<Text> = ["Gil", "Hana"]
const everyone: List<Text> = founders + invited
const titles: List<Text> = ["Atlas", "Birch", "Coral", "Dune"]

data Pair { member: Text, title: Text }
data Worry { id: Text, author: Text, about: Text }

data Model {
  joined: List<Text> = founders + ["Coordinator"],
  away: List<Text> = [],
  worked: List<Pair> = [],
  cited: List<(Text, Pair)> = [],  // with the guest that each is for
  worries: List<Worry> = [],
  days_left: Map<Text, Int> = Map(),             // of each notice that stands
  asked: Map<(Text, Text), List<Text>> = Map(),  // by guest and title
}

fn Model.is_member(self, name: Str) -> Bool { @joined.has(name) and not @away.has(name) }
fn Model.is_guest(self, name: Str) -> Bool { not @joined.has(name) and not @away.has(name) }

fn Model.citable(self, name: Str) -> List<Pair> {
  @worked.filter(it => @is_member(it.member) and @worked.has(Pair { ..it, member: name }))
}

fn Model.cited_for(self, name: Str) -> List<Pair> {
  @cited.filter(it => it.0 == name).map(it => it.1)
}

fn Model.sound(self, name: Str) -> List<Pair> {
  @cited_for(name).filter(it => @citable(name).has(it))
}

fn Model.team(self, title: Str) -> List<Text> {
  @worked.filter(it => it.title == title).map(it => it.member)
}

fn Model.can_ask(self, name: Str, title: Str) -> Bool {
  @is_guest(name)
    and count_of(@sound(name)) < 3
    and @citable(name).any(it => it.title == title)
    and not @asked.has((name, title))
}

// Those who were asked, with today's team first.
fn Model.asked_names(self, name: Str, title: Str) -> List<Text> {
  team = @team(title)
  (@asked.get((name, title)) else []).sorted_by(it => team.find(it) else team.size)
}

fn Model.stage(self, name: Str) -> Stage {
  if @worries.any(it => it.about == name) { return :on_hold }
  if count_of(@sound(name)) < 3 { return :gathering }
  days = @days_left.get(name) else return :needs_notice
  if days > 0 { :on_notice } else { :ready }
}

fn Model.forget_lapsed(edit self) {
  holding = invited.filter(name => @is_guest(name) and count_of(@sound(name)) == 3)
  @days_left.retain((name, _) => holding.has(name))
}

fn Model.helpful(self, name: Str) -> List<Pair> {
  sound = @sound(name)
  @citable(name).filter(it => count_of(sound + [it]) > count_of(sound))
}

fn Model.own_part(self, member: Str, name: Str) -> OwnPart {
  if @helpful(name).any(it => it.member == member) { return :would_count }
  if @sound(name).any(it => it.member == member) { return :has_vouched }
  if @citable(name).any(it => it.member == member) { :could_vouch } else { :no_shared_work }
}

// What a guest could reach after one more project with each of these teams.
fn Model.reach_after(self, name: Str, teams: [List<Text>]) -> Int {
  var later = copy self
  for i, team in teams {
    later.worked.append((team + [name]).map(member => Pair { member, title: "New {i}" }))
  }

  count_of(later.citable(name))
}

// What members read about a guest's next steps, with the headings. The advice is found by trying
// new projects.
fn Model.hints(self, name: Str) -> List<Text> {
  if count_of(@sound(name)) == 3 { return [] }
  reach = @reach_after(name, [])
  var lines = @helpers(name)
  if lines.is_empty() and reach == 3 {
    lines.push(
      "No single vouch would help yet. Someone who has vouched has to cite more of their projects first."
    )
  }

  if not lines.is_empty() { lines.insert(0, "Who could add the next vouch") }
  if reach < 3 {
    lines.push("Work still needed")
    lines.push("Even if everyone vouched, the work so far would give {reach} of 3. {@advice(name)}")
  }

  lines
}

// Each member who could add a vouch, in the order that they were invited, and then how.
fn Model.helpers(self, name: Str) -> List<Text> {
  var lines = List<Text>()
  for member in ["Coordinator"] + everyone {
    citable = titles.filter(title => @helpful(name).has(Pair { member, title }))
    if citable.is_empty() { continue }
    lines.push(member)
    lines.push("by citing {one_of(citable)}")
  }

  lines
}

fn one_of(choices: [Text]) -> Text {
  last = choices.size - 1
  if last < 2 { choices.join(" or ") } else { "{choices[..last].join(", ")}, or {choices[last]}" }
}

fn Model.advice(self, name: Str) -> Text {
  members = @joined.filter(it => @is_member(it)).sorted()
  if members.size < 3 {
    return "Nobody can be admitted until the collective has three members."
  }

  var teams = List<List<Text>>()
  while @reach_after(name, teams) < 3 { teams.push(members) }
  projects = if teams.size == 1 { "1 more project" } else { "{teams.size} more projects" }
  no_help = members.filter(it => @reach_after(name, [[it]]) == @reach_after(name, []))
  exceptions = if no_help.is_empty() { "" } else { " but {no_help.join(" or ")}" }
  "{name} needs {projects}. The next project can be with any member{exceptions}."
}

// This tries every set: each pair is either left out or taken.
fn count_of(pairs: [Pair]) -> Int {
  taken = pairs.first() else return 0
  others = pairs.filter(it => it.member != taken.member and it.title != taken.title)
  min(3, max(count_of(pairs[1..]), 1 + count_of(others)))
}

// ## Steps
// Each is taken on the server and in the model, which have to agree on whether it's allowed.

data Trial {
  model: Model,
  cora: TestClient,
  actors: Map<Text, Actor>,
  project_ids: Map<Text, Text>,
}

// Everyone has accepted their invitation, and nobody is on a project yet.
fn Trial.new() -> Trial {
  cora = working_coordinator()
  var trial = Trial { model: Model {}, cora: cora.client, actors: Map(), project_ids: Map() }
  trial.actors["Coordinator"] = cora
  for name in founders { trial.actors[name] = founder(name) }
  for name in invited { trial.actors[name] = guest(name) }
  for title in titles { trial.project_ids[title] = project_of(title, []) }
  trial
}

fn Trial.actor(self, name: Str) -> Actor { @actors.get(name) else panic("everyone was invited") }

fn Trial.project_id(self, title: Str) -> Text {
  @project_ids.get(title) else panic("every project was recorded")
}

fn Trial.staff_project(edit self, title: Str, team: List<Text>) {
  set_team(@project_id(title), team.map(name => @actor(name).id))
  @model.worked.retain(it => it.title != title)
  @model.worked.append(team.map(member => Pair { member, title }))
}

fn Trial.leave_or_return(edit self, name: Str) {
  is_leaving = not @model.away.has(name)
  @cora.send(Server.roll.set_left(@actor(name).id, is_leaving))
  if is_leaving {
    @model.away.push(name)
  } else {
    @model.away.retain(it => it != name)
    @actors[name] = Actor { id: @actor(name).id, client: signed_in(name) }
  }
}

// With nothing to cite, this withdraws the vouch.
fn Trial.vouch(edit self, member: Str, name: Str, chosen: List<Text>) {
  pairs = chosen.map(title => Pair { member, title })
  is_allowed = @model.is_member(member)
    and @model.is_guest(name)
    and pairs.all(it => @model.citable(name).has(it) or @model.cited_for(name).has(it))
  (author, candidate) = (@actor(member), @actor(name))
  is_saved = works(() => {
    if chosen.is_empty() {
      saved = author.send(Server.vouches.mine(candidate.id)).backing
      author.send(Server.vouches.withdraw(candidate.id, Seen.of(saved)))
    } else {
      author.vouch(candidate, chosen.map(title => @project_id(title)))
    }
  })

  expect is_saved == is_allowed
  if not is_saved { return }
  @model.cited.retain(it => it.0 != name or it.1.member != member)
  for pair in pairs { @model.cited.push((name, pair)) }
}

// Sends back the ticks that the form starts with, and a new note. The model doesn't change.
fn Trial.edit_note(self, member: Str, name: Str) {
  (author, candidate) = (@actor(member), @actor(name))
  is_saved = works(() => {
    shown = author.send(Server.vouches.mine(candidate.id)).backing
    author.vouch(candidate, shown.project_ids, note: "{shown.note}!")
  })

  has_vouched = @model.cited_for(name).any(it => it.member == member)
  expect is_saved == (has_vouched and @model.is_member(member) and @model.is_guest(name))
}

fn Trial.ask(edit self, name: Str, title: Str) {
  (call, since) = (Server.asks.ask(access.handle_of(@project_id(title))), checkpoint())
  status = @actor(name).client.post_call(call).status()
  expect status < 500 and (status == 200) == @model.can_ask(name, title)
  members = if status == 200 { @model.team(title).filter(it => @model.is_member(it)) } else { [] }
  mailed = members.filter(member => not @model.cited_for(name).has(Pair { member, title }))
  expect readers(since, about: title) == mailed.map(it => it.lower_ascii()).sorted()
  if status == 200 { @model.asked[(name, title)] = members }
}

fn Trial.raise(edit self, author: Str, about: Str) {
  is_allowed = @model.is_member(author)
    and @model.is_guest(about)
    and @model.worries.count(it => it.author == author and it.about == about) < 5
  var id = ""
  is_saved = works(() => {
    id = @actor(author).send(Server.concerns.raise(@actor(about).id, "Late."))
  })

  expect is_saved == is_allowed
  if is_saved { @model.worries.push(Worry { id, author, about }) }
}

fn Trial.withdraw(edit self, caller: Str, worry: Worry) {
  call = Server.concerns.withdraw(@actor(worry.about).id, worry.id)
  is_saved = works(() => @actor(caller).send(call))
  expect is_saved == (caller == worry.author and @model.is_member(caller))
  if is_saved { @model.worries.retain(it => it != worry) }
}

fn Trial.give_notice(edit self, name: Str, days: notices.Days) {
  is_saved = works(() => @cora.send(Server.notices.give(@actor(name).id, days)))
  expect is_saved == (@model.is_guest(name) and @model.stage(name) is :needs_notice)
  if is_saved { @model.days_left[name] = days }
}

fn Trial.cancel_notice(edit self, name: Str) {
  call = Server.notices.cancel(@actor(name).id, notice_of(@actor(name))?.id else "")
  expect works(() => @cora.send(call)) == @model.days_left.has(name)
  @model.days_left.retain((other, _) => other != name)
}

// A session lasts 30 days, so everyone signs in afresh.
fn Trial.pass_days(edit self, days: Int) {
  move_clock(24h * days)
  wait(3s)
  for name in @model.days_left.keys() { @model.days_left.get_or_insert(name, 0) -= days }
  @cora = coordinator()
  @actors["Coordinator"] = working_coordinator()
  for name in everyone.filter(it => not @model.away.has(it)) {
    @actors[name] = Actor { id: @actor(name).id, client: signed_in(name) }
  }
}

fn Trial.admit(edit self, name: Str) {
  is_saved = works(() => @cora.send(admitting(@actor(name))))
  expect is_saved == (@model.is_guest(name) and @model.stage(name) is :ready)
  if is_saved { @model.joined.push(name) }
}

// A broken rule or a panic isn't a refusal, so it fails the test.
fn works(call: fn() fails calls.CallError) -> Bool {
  call() catch refusal {
    expect refusal.kind is :invalid | :forbidden | :signed_out
    return false
  }

  true
}

fn pick<T: Copy>(edit rng: random.Rng, choices: [T]) -> T { choices[rng.below(choices.size)] }

fn pick_team(edit rng: random.Rng) -> List<Text> {
  var team = List<Text>()
  for name in everyone {
    if rng.below(4) > 0 { team.push(name) }
  }

  team
}

// Vouches are the likeliest step, so that guests often get as far as being admitted.
fn Trial.take_any_step(edit self, edit rng: random.Rng) {
  (caller, name) = (pick(edit rng, everyone), pick(edit rng, invited))
  (title, other_title) = (pick(edit rng, titles), pick(edit rng, titles))
  match rng.below(39) {
    0 => @staff_project(title, pick_team(edit rng))
    1 | 2 => @leave_or_return(Text(@model.away.first() else caller))
    3 | 4 => @raise(caller, name)
    5 | 6 | 7 => if not @model.worries.is_empty() {
      worry = pick(edit rng, @model.worries)
      @withdraw(if rng.below(3) == 0 { caller } else { worry.author }, worry)
    }
    8 | 9 | 10 => @admit(name)
    11 => {
      kill()
      start([])
    }
    12 => @vouch(caller, name, [])
    13..=17 => @give_notice(name, pick(edit rng, [3, 4]))
    18 => @cancel_notice(name)
    19..=22 => @pass_days(pick(edit rng, [1, 3]))
    23 => @ask(caller, title)
    24 | 25 => @ask(name, title)
    26 | 27 => @edit_note(caller, name)
    else => @vouch(caller, name, titles.filter(it => it == title or it == other_title))
  }

  @model.forget_lapsed()
}

// ## What everyone is sent

fn Trial.compare(self, reader_name: Str) {
  for name in invited {
    if @model.away.has(name) { continue }
    expect @actor(name).send(Server.account.me()).is_member == @model.is_member(name)
    case = @cora.send(Server.guests.case_for(@actor(name).id))
    expect (case is not none) == @model.is_guest(name)
    if case is some(shown) {
      @model.compare_progress(name, @actor(name).send(Server.progress.mine()))
      @model.compare_case(name, shown)
    }
  }

  if not @model.is_member(reader_name) { return }
  cards = @actor(reader_name).send(Server.board.cards()) else panic("a member gets the board")
  waiting = invited.filter(name => @model.is_guest(name))
  expect cards.map(card => Text(card.profile.name))
    == waiting.sorted_by(name => -count_of(@model.sound(name)))
  for card in cards {
    name = card.profile.name
    expect card.readiness.stage == @model.stage(name)
    expect card.own_part == @model.own_part(reader_name, name)
    expect card.has_own_concern
      == @model.worries.any(it => it.about == name and it.author == reader_name)
  }
}

fn Model.compare_progress(self, name: Str, shown: Progress) {
  expect shown.count == count_of(@sound(name))
  for project in shown.projects {
    expect project.can_ask == @can_ask(name, project.title)
    expect (project.ask?.names else []) == @asked_names(name, project.title)
  }
}

fn Model.compare_case(self, name: Str, case: Case) {
  sound = @sound(name)
  counted =
    case.readiness.counted.map(it => Pair { member: it.member.name, title: it.project.name })
  expect counted.size == count_of(sound) and counted.size == count_of(counted)
  expect counted.all(it => sound.has(it))
  expect case.readiness.stage == @stage(name)
  expect (case.readiness.notice is not none) == @days_left.has(name)
  expect case.concerns.map(it => Worry { id: it.id, author: it.author.name, about: name })
    == @worries.filter(it => it.about == name)

  offered = case.openings.flat_map(opening => {
    opening.projects.map(it => Pair { member: opening.member.name, title: it.name })
  })

  expect in_order(offered) == in_order(@helpful(name))
  expect case.outlook.most_possible == count_of(@citable(name))

  var listed = List<Pair>()
  for vouch in case.vouches {
    for citation in vouch.citations {
      pair = Pair { member: vouch.member.name, title: citation.project.name }
      expect (citation.weight is :counted) == counted.has(pair)
      expect (citation.weight is :lapsed) == (not sound.has(pair))
      listed.push(pair)
    }
  }

  expect in_order(listed) == in_order(@cited_for(name))
}

fn in_order(pairs: [Pair]) -> List<Text> { pairs.map(it => "{it.member} on {it.title}").sorted() }

test "the server agrees with a plain model, whatever people do" (seed: u32) {
  set_time_limit(5m)
  play(() => {
    var rng = random.new(seed)
    var trial = Trial()
    for title in titles { trial.staff_project(title, pick_team(edit rng)) }
    for _ in 0..100 {
      trial.take_any_step(edit rng)
      trial.compare(pick(edit rng, everyone))
    }
  })
}

// Guests are often given back just three vouches here, so that notices are given, lapse and end.
test "the model's notices are the ones that stand, as guests lose and regain their three" (
  seed: u32,
) {
  set_time_limit(5m)
  play(() => {
    var rng = random.new(seed)
    var trial = Trial()
    for title in titles { trial.staff_project(title, everyone) }
    for _ in 0..80 {
      name = pick(edit rng, invited)
      match rng.below(8) {
        0 | 1 => for i, member in founders[..3] {
          trial.vouch(member, name, [titles[i]])
          trial.model.forget_lapsed()
        }
        2 => trial.give_notice(name, 3)
        3 => trial.pass_days(2)
        4 => if rng.below(2) == 0 { trial.admit(name) }
        else => trial.take_any_step(edit rng)
      }

      trial.compare("Coordinator")
    }
  })
}

fn has_notice(name: Str, since: Checkpoint) -> Bool {
  to = if name == "Coordinator" { "cora" } else { name.lower_ascii() }
  since.outgoing_calls("MAIL {to}@").any(it => it.header("subject").starts_with("Notice: "))
}

// The relay is down except for short spells, in which it may refuse one address. The answer comes
// from its own record of what it took.
test "a guest's screen is sent the count of members whose notice the relay hasn't taken" (
  seed: u32,
) {
  set_time_limit(5m)
  play(() => {
    var rng = random.new(seed)
    var trial = Trial(), due = List<Text>(), since = checkpoint()
    for title in titles { trial.staff_project(title, everyone) }
    set_peer("smtp", :down)
    for _ in 0..25 {
      if not trial.model.days_left.has("Gil") {
        for i, member in founders { trial.vouch(member, "Gil", [titles[i]]) }
        (due, since) = (trial.model.joined.filter(it => trial.model.is_member(it)), checkpoint())
        trial.give_notice("Gil", 3)
      }

      match rng.below(11) {
        0..=3 => trial.leave_or_return(pick(edit rng, founders + trial.model.away))
        4 | 5 => {
          waiting = due.filter(it => trial.model.is_member(it) and not has_notice(it, since))
          refused = pick(edit rng, founders)
          set_peer("smtp", :ok)
          if waiting.has(refused) { refuse_mail_to(refused) }
          wait(15m)
          set_peer("smtp", :down)
        }
        6 => wait(15m)
        7 => trial.pass_days(pick(edit rng, [3, 31]))
        8 => trial.cancel_notice("Gil")
        9 => trial.vouch(pick(edit rng, founders), "Gil", [])
        else => {
          kill()
          start([])
        }
      }

      trial.model.forget_lapsed()
      wait(5s)
      waiting = due.count(it => trial.model.is_member(it) and not has_notice(it, since))
      expected = if trial.model.days_left.has("Gil") { waiting } else { 0 }
      expect trial.cora.send(Server.guests.case_for(trial.actor("Gil").id))?.unmailed_count
        == expected
    }
  })
}

// Teams change often here, so that citations lapse and count again between edits.
test "the model's citations are the ones that are saved, as teams change and vouches are edited" (
  seed: u32,
) {
  set_time_limit(5m)
  play(() => {
    var rng = random.new(seed)
    var trial = Trial()
    for title in titles { trial.staff_project(title, everyone) }
    for _ in 0..50 {
      (member, title) = (pick(edit rng, founders[..3]), pick(edit rng, titles))
      cited = trial.model.cited_for("Gil").filter(it => it.member == member).map(it => it.title)
      match rng.below(6) {
        0 | 1 => trial.staff_project(title, pick_team(edit rng))
        2 => trial.edit_note(member, "Gil")
        else => trial.vouch(member, "Gil", titles.filter(it => cited.has(it) != (it == title)))
      }

      trial.compare("Coordinator")
    }
  })
}

// Two members raise more than they withdraw, so that they often reach their limit.
test "the model's concerns are the ones that are open, as members reach their limit or change roles" (
  seed: u32,
) {
  set_time_limit(5m)
  play(() => {
    var rng = random.new(seed)
    var trial = Trial()
    for _ in 0..60 {
      author = pick(edit rng, founders[..2])
      match rng.below(12) {
        0 => trial.leave_or_return(Text(trial.model.away.first() else author))
        1 => if trial.model.is_member(author) {
          trial.cora.send(Server.roll.set_coordinator(trial.actor(author).id, rng.below(2) == 0))
        }
        2 | 3 => if not trial.model.worries.is_empty() {
          trial.withdraw(author, pick(edit rng, trial.model.worries))
        }
        else => trial.raise(author, pick(edit rng, invited))
      }

      trial.compare(author)
    }
  })
}

// Teams are small here and members often leave, so that a guest's work usually falls short.
fn Trial.reshuffle(edit self, edit rng: random.Rng) {
  for title in titles {
    var team: List<Text> = if rng.below(4) > 0 { ["Gil"] } else { [] }
    for name in @actors.keys() {
      if name != "Gil" and rng.below(4) == 0 { team.push(name) }
    }

    @staff_project(title, team)
  }

  for name in founders {
    if @model.away.has(name) != (rng.below(4) == 0) { @leave_or_return(name) }
  }

  for pair in @model.citable("Gil") {
    if rng.below(2) == 0 { @vouch(pair.member, "Gil", [pair.title]) }
  }

  if rng.below(20) == 0 { @raise("Coordinator", "Gil") }
}

test "a guest's screen says what they still need, whoever worked on what" (seed: u32) {
  set_time_limit(5m)
  play(() => {
    var rng = random.new(seed)
    var trial = Trial()
    for _ in 0..10 {
      trial.reshuffle(edit rng)
      tab = trial.cora.open_tab("/people/{trial.actor("Gil").id}")
      expect hints_on(tab) == trial.model.hints("Gil")
      tab.close()  // An open tab would redraw at each step of the next shuffle, which is slow.
    }
  })
}
