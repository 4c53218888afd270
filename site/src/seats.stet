// The three places that a guest's vouches have to fill.
import ../../src/admissions { Pairing }
import ./marks { Mark }

pub view Seats(counted: [Pairing]) {
  <ol class="seats" aria-label="Vouches that count">
    for place in 0..3 {
      <li class="place-{place}" class.taken={place < counted.size}>
        <Mark place={place} is_filled={place < counted.size}/>
        if counted.get(place) is some(pairing) {
          <p><strong>{pairing.member.name}</strong>" on {pairing.project.name}"</p>
        } else {
          <p><strong>"Still needed"</strong>" from another member, on another project"</p>
        }
      </li>
    }
  </ol>
}
