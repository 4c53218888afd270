// The part of a guest's screen where members weigh in, and a coordinator admits them.
import ../../src/guests { Case }
import ../../src/names { Named }
import ./concerns_panel { ConcernsPanel }
import ./seats { Seats }
import ./verdict { Verdict }
import ./vouch_panel { VouchPanel }

pub view GuestCase(guest: Named, case: Case, may_admit: Bool) {
  <Seats counted={case.readiness.counted}/>
  <Verdict guest={guest} readiness={case.readiness} may_admit={may_admit}/>
  <div class="columns">
    <div class="stack">
      <VouchPanel guest={guest} own={case.own_vouch}/>
      <ConcernsPanel guest={guest} open={case.concerns}/>
    </div>
  </div>
}
