// Says whether a guest can be admitted, and has the buttons that lead to it.
import calls
import widgets/dialog
import widgets/toasts
import ../../src/admissions { Readiness }
import ../../src/names { Named }
import ../../src/roll
import ./notice_parts { CancelButton, NoticeForm }

pub view Verdict(guest: Named, readiness: Readiness, may_admit: Bool) {
  live is_ready = readiness.stage is :ready

  <div class="verdict alert" class.success={@is_ready} class.warning={readiness.stage is :on_hold}>
    <div class="words" role="status">
      <p><strong>"{readiness.counted.size} of 3 vouches."</strong>" {explanation(readiness)}"</p>
      if readiness.notice is some(notice) {
        <p class="notice">{notice_parts.account_of(notice)}</p>
        if readiness.stage is :on_hold { <p>{after_hold(notice.has_ended)}</p> }
      }
    </div>
    if may_admit {
      if readiness.stage is :needs_notice { <NoticeForm guest={guest}/> }
      if readiness.notice is some(notice) { <CancelButton guest={guest} notice={notice}/> }
      <AdmitButton guest={guest} readiness={readiness}/>
    }
  </div>
}

fn explanation(readiness: Readiness) -> Text {
  match readiness.stage {
    :ready => "No concern is open, so a coordinator can admit them."
    :on_notice => "A coordinator can admit them once the notice ends, if no concern is open."
    :needs_notice => "Next, a coordinator has to give members notice, by email."
    :gathering => "They can be admitted once they have all three."
    :on_hold if readiness.open_concerns == 1 => "Admission is on hold while a concern is open."
    :on_hold => "Admission is on hold while {readiness.open_concerns} concerns are open."
  }
}

table after_hold(has_notice_ended: Bool) -> Str {
  true  => "A coordinator can admit them once every concern is withdrawn."
  false => "A coordinator can admit them once every concern is withdrawn, and the notice has ended."
}

// This stays drawn when a concern comes in, so that a coordinator who was already being asked to
// confirm goes on to get the server's refusal.
view AdmitButton(guest: Named, readiness: Readiness) {
  live decision = calls.deciding_on(readiness.counted)
  live is_founding = Server.roll.is_founding()

  fn admit() {
    var detail = "They'll be a full member, who can vouch and read concerns. This can't be undone."
    if @is_founding == true {
      detail.add(" After this first admission, no more founding members can be invited.")
    }

    if await dialog.confirm("Admit {guest.name}?", detail, accept: "Admit") {
      await Server.admissions.admit(guest.id, @decision.seen)
      toasts.show("{guest.name} is now a member.", kind: :success)
    }
  }

  <button class="primary" disabled={readiness.stage is not :ready} on.click={await admit()}>
    "Admit {guest.name}"
  </button>
}
