// The museum's label for the seal that's open.
import ../rules/exhibits { Exhibit }
import ../session
import ./unfinished { Unfinished }

pub view Placard() {
  exhibit = session.exhibit

  <section class="placard">
    <p class="caption">
      "{exhibit.name} · no. {session.label.number} · {exhibit.cast().size} figures"
    </p>
    <h2>{exhibit.title}</h2>
    <p class="aside">{story(exhibit)}</p>
    <Unfinished/>
  </section>
}

table story(exhibit: Exhibit) -> Str {
  :limestone  => "Too worn to read by eye. Press it into clay, and overlap the strips to find its whole parade."
  :serpentine => "Found in a drummer's house, beside forty tablets of complaint from the neighbors."
  :hematite   => "It sealed the festival's beer jars. Not one of them has been found unopened."
  :carnelian  => "Its owner kept lions and goats in one yard. His later seals show fewer goats."
  :chalcedony => "The whole temple marches at the new year, in an order that only she could remember."
  :lapis      => "Four kings each insisted on going first, so the carver put them in a circle."
}
