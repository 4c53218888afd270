// Says whether a guest can be admitted, and has the buttons that lead to it.
import calls
import widgets/dialog
import widgets/toasts
import ../../src/admissions { Readiness }
import ../../src/names { Named }
import ../../src/roll
import ./notice_parts { CancelButton, MailWarning, NoticeForm }

pub view Verdict(guest: Named, readiness: Readiness, unmailed_count: Int, is_coordinator: Bool) {
  live is_ready = readiness.stage is :ready
  live is_warning = readiness.stage is :on_hold or unmailed_count > 0

  <div
    class="verdict alert"
    class.success={@is_ready and not @is_warning}
    class.warning={@is_warning}
  >
    <div class="words" role="status">
      <p><strong>"{readiness.counted.size} of 3 vouches."</strong>" {explanation(readiness)}"</p>
      if readiness.notice is some(notice) {
        <p class="notice">{notice_parts.account_of(notice)}</p>
        if readiness.stage is :on_hold { <p>{after_hold(notice.has_ended)}</p> }
        <MailWarning unmailed_count={unmailed_count}/>
      }
    </div>
    if is_coordinator {
      if readiness.stage is :needs_notice { <NoticeForm guest={guest}/> }
      if readiness.notice is some(notice) { <CancelButton guest={guest} notice={notice}/> }
      <AdmitButton guest={guest} readiness={readiness} unmailed_count={unmailed_count}/>
    }
  </div>
}

fn explanation(readiness: Readiness) -> Text {
  match readiness.stage {
    :ready => "No concern is open, so a coordinator can admit them."
    :on_notice => "A coordinator can admit them once the notice ends, if no concern is open."
    :needs_notice => "Next, a coordinator has to give members notice, by email."
    :gathering => "They can be admitted once they have all three."
    :on_hold if readiness.open_concerns == 1 => "Admission is on hold while a concern is open."
    :on_hold => "Admission is on hold while {readiness.open_concerns} concerns are open."
  }
}

table after_hold(has_notice_ended: Bool) -> Str {
  true  => "A coordinator can admit them once every concern is withdrawn."
  false => "A coordinator can admit them once every concern is withdrawn, and the notice has ended."
}

// This stays drawn when a concern comes in, so that a coordinator who was already being asked to
// confirm goes on to get the server's refusal.
view AdmitButton(guest: Named, readiness: Readiness, unmailed_count: Int) {
  live decision = calls.deciding_on(readiness.counted)
  live is_founding = Server.roll.is_founding()
  var is_asking = false

  action admit() {
    skip if running

    @is_asking = false
    await Server.admissions.admit(guest.id, @decision.seen)
    toasts.show("{guest.name} is now a member.", kind: :success)
  }

  <button
    class="primary"
    disabled={readiness.stage is not :ready or admit.running}
    on.click={@is_asking = true}
  >
    "Admit {guest.name}"
  </button>

  // The words in `dialog.confirm` are fixed once it opens, and this warning has to keep up.
  if @is_asking {
    <dialog.AlertDialog
      class="confirm"
      aria-labelledby="admit-title"
      aria-describedby="admit-detail"
      on.close={@is_asking = false}
    >
      <h2 id="admit-title">"Admit {guest.name}?"</h2>
      <div id="admit-detail" class="stack">
        <MailWarning unmailed_count={unmailed_count}/>
        <p class="muted">
          "They'll be a full member, who can vouch and read concerns. This can't be undone."
          if @is_founding == true {
            " After this first admission, no more founding members can be invited."
          }
        </p>
      </div>
      <div class="confirm-buttons">
        <button autofocus on.click={@is_asking = false}>"Cancel"</button>
        <button class="primary" on.click={admit()}>"Admit"</button>
      </div>
    </dialog.AlertDialog>
  }
}
