// What a member sees first: every guest, by how near they are to being admitted.
import avatar { Avatar }
import locale
import ../../src/admissions { Stage }
import ../../src/board { Card, OwnPart }
import ./invite_form { InviteButton }
import ./marks { Marks }
import ./notice_parts
import ./parts { byline }

pub view MemberHome(cards: [Card], is_coordinator: Bool) {
  <title>"Guests"</title>
  <header>
    <hgroup><h1>"Guests"</h1><p>{summary(cards)}</p></hgroup>
    if is_coordinator { <InviteButton/> }
  </header>
  if cards.is_empty() {
    <NoGuests is_coordinator={is_coordinator}/>
  } else {
    <div class="board">
      for stage in Stage.all {
        <StageColumn stage={stage} cards={cards.filter(it => it.readiness.stage == stage)}/>
      }
    </div>
  }
}

fn summary(cards: [Card]) -> Text {
  helped = cards.count(card => card.own_part is :would_count)
  if helped == 0 {
    return "Each needs three vouches, from three members, on three projects."
  }

  "Your vouch would move {helped.with_noun("guest", "guests")} a step closer."
}

// Each column's heading, and what it says when it's empty.
table wording(stage: Stage) -> (Str, Str) {
  :ready        => ("Ready to admit", "Nobody is ready just now.")
  :on_notice    => ("On notice", "No notice is running.")
  :needs_notice => ("Needs notice", "Nobody is waiting for one.")
  :gathering    => ("Gathering vouches", "Nobody is gathering vouches.")
  :on_hold      => ("On hold", "No concerns are open.")
}

view StageColumn(stage: Stage, cards: [Card]) {
  (heading, when_empty) = wording(stage)

  <div class="stack stage {stage.name}">
    <div class="row"><h2>{heading}</h2><span class="badge">"{cards.size}"</span></div>
    if cards.is_empty() { <p class="muted">{when_empty}</p> }
    for card in cards { <GuestCard card={card}/> }
  </div>
}

view GuestCard(card: Card) {
  (count, concerns) = (card.readiness.counted.size, card.readiness.open_concerns)

  <article class="card guest">
    <div class="who">
      <Avatar name={card.profile.name} aria-hidden="true" class="portrait"/>
      <div>
        <h3><a href="/people/{card.id}">{card.profile.name}</a></h3>
        <small class="muted">{byline([card.profile.craft, card.profile.place])}</small>
      </div>
    </div>
    <div class="row">
      <Marks count={count} class="emblem"/>
      <strong class="end">"{count} of 3"</strong>
    </div>
    if card.readiness.notice is some(notice) { <p class="notice">{notice_parts.ending(notice)}</p> }
    if concerns > 0 {
      <p class="status warning">
        {concerns.with_noun("open concern", "open concerns")}
        if card.has_own_concern {
          if concerns == 1 { " from you" } else { ", including yours" }
        }
      </p>
    }
    <div class="row footing">
      <OwnPartLabel part={card.own_part}/>
      <span class="muted end">"Since {locale.moment_date(card.invited_at)}"</span>
    </div>
  </article>
}

view OwnPartLabel(part: OwnPart) {
  match part {
    :would_count => <span class="own-part badge primary">"You could add one"</span>
    :has_vouched => <span class="own-part badge success">"You've vouched"</span>
    :could_vouch => <span class="own-part badge">"You worked together"</span>
    :no_shared_work => <span class="own-part muted">"No project with you"</span>
  }
}

view NoGuests(is_coordinator: Bool) {
  <div class="empty">
    <Marks count={0} class="emblem"/>
    <h2>"There are no guests right now"</h2>
    if is_coordinator {
      <p>
        "To begin, " <a href="/account">"fill in your profile"</a> ", invite your people, and then "
        <a href="/new-project">"record the projects"</a> " that they've worked on."
      </p>
    } else {
      <p>"When a coordinator invites one, you'll be able to vouch for them here."</p>
    }
  </div>
}
