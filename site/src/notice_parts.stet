// A notice as members read it, and the controls with which a coordinator gives or cancels one.
import locale
import widgets/dialog
import widgets/toasts
import ../../src/names { Named }
import ../../src/notices { Shown }

pub fn ending(notice: Shown) -> Text {
  "Notice {if notice.has_ended { "ended" } else { "ends" }} {locale.date_time(notice.ends_at)}"
}

pub fn account_of(notice: Shown) -> Text {
  "{notice.given_by} gave notice on {locale.date_time(notice.given_at)}. {ending(notice)}."
}

pub view MailWarning(unmailed_count: Int) {
  if unmailed_count > 0 {
    <p>
      <strong>
        "The notice hasn't yet been emailed to {unmailed_count.with_noun("member", "members")}."
      </strong>
    </p>
  }
}

pub view NoticeForm(guest: Named) {
  <form
    class="giving"
    on.submit={
      await Server.notices.give(guest.id, form)
      toasts.show("Members are being given notice about {guest.name}.", kind: :success)
    }
  >
    <div>
      <label>
        "Days of notice" <input name="days" type="number" min="3" max="30" value="7" required/>
      </label>
    </div>
    <button class="primary">"Give notice"</button>
  </form>
}

pub view CancelButton(guest: Named, notice: Shown) {
  <button class="cancel" on.click={await cancel(guest, notice)}>"Cancel notice"</button>
}

// This keeps the notice that it asked about, even if another is given before the answer.
fn cancel(guest: Named, take notice: Shown) {
  question = "Cancel the notice about {guest.name}?"
  detail = "{account_of(notice)} Once it's cancelled, they'll need a new one, with a full wait."
  if await dialog.confirm(
    question,
    detail,
    accept: "Cancel it",
    decline: "Keep it",
    is_destructive: true,
  ) {
    await Server.notices.cancel(guest.id, notice.id)
  }
}
