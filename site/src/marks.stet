// Each of the three vouches has a shape of its own, since no two of them may be alike.

// `place` is 0 for the circle, 1 for the triangle and 2 for the square.
pub view Mark(place: Int, is_filled: Bool) {
  <svg class="mark place-{place}" class.filled={is_filled} viewBox="0 0 40 40" aria-hidden="true">
    match place {
      0 => <circle cx="20" cy="20" r="18"/>
      1 => <polygon points="20,3 38,37 2,37"/>
      else => <rect x="3" y="3" width="34" height="34"/>
    }
  </svg>
}

// The three shapes in a row, of which the first `count` are filled in.
pub view Marks(count: Int, ...span) {
  <span class="marks" ...>
    for place in 0..3 { <Mark place={place} is_filled={place < count}/> }
  </span>
}
