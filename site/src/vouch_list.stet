// What each member said, and the projects that they cited.
import widgets/relative_time { RelativeTime }
import ../../src/evidence { Citation, GivenVouch }
import ./parts { PersonLink }

pub view VouchList(vouches: [GivenVouch]) {
  <ul class="list">
    for vouch in vouches key vouch.member.id {
      <li class="vouch">
        <div class="row">
          <PersonLink id={vouch.member.id} name={vouch.member.name}/>
          <small class="muted end"><RelativeTime at={vouch.given_at} is_past={true}/></small>
        </div>
        if not vouch.note.is_blank() { <p class="written quote">"“{vouch.note}”"</p> }
        <div class="row">
          for citation in vouch.citations key citation.project.id {
            <CitationBadge citation={citation}/>
          }
        </div>
      </li>
    }
  </ul>
}

view CitationBadge(citation: Citation) {
  match citation.weight {
    :counted => <span class="badge success">"{citation.project.name} · counts"</span>
    :spare => <span class="badge">{citation.project.name}</span>
    :lapsed => <span class="badge warning">"{citation.project.name} · no longer counts"</span>
  }
}
