import icons { Icon }
import ../rules/stars { Star }
import ../session

// The three stars, each of which is earned, missed or still to play for.
pub view Goals() {
  <ul id="goals" class.final={session.current.is_over()}>
    for star in Star.all {
      is_missed = not star.is_in_reach(session.current, session.exhibit.par)
      <li class.missed={is_missed} class.earned={session.current.is_over() and not is_missed}>
        <span class="star"><Icon name={icons.star}/></span>
        {describe(star, session.exhibit.par)}
        if is_missed { <span class="sr-only">" (missed)"</span> }
      </li>
    }
  </ul>
}

fn describe(star: Star, par: Int) -> Text {
  match star {
    :solved => "Find the parade"
    :unaided => "First try, with no hint"
    :thrifty => "Use {par} clay or less"
  }
}
