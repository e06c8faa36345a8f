// The six exhibits, as tabs.
import widgets/tabs
import ../rules/exhibits { Exhibit }
import ../rules/figures { Figure }
import ../session
import ./materials { Cylinder }

pub view Cabinet() {
  <tabs.Tabs
    id="exhibits"
    class="cabinet"
    aria-label="Seals"
    items={Exhibit.all}
    selected={session.exhibit}
    on.select={session.open_exhibit(value)}
  >
    view label(exhibit) { <Specimen exhibit={exhibit}/> }
  </tabs.Tabs>
}

view Specimen(exhibit: Exhibit) {
  best = session.progress.best(exhibit)

  <span class="specimen" data-stone={exhibit.name} aria-hidden="true">
    <svg viewBox="-36 -70 82 140"><Cylinder figures={[emblem(exhibit)]} x={0.0}/></svg>
    <span class="stone-name">{exhibit.name}</span>
    <span class="stars">
      for star in 0..3 {
        <span class.won={star < best}>
          if star < best { "★" } else { "☆" }
        </span>
      }
    </span>
  </span>
  <span class="sr-only">"{exhibit.title}, {best} of 3 stars"</span>
}

table emblem(exhibit: Exhibit) -> Figure {
  :limestone  => :goat
  :serpentine => :drummer
  :hematite   => :bearer
  :carnelian  => :lion
  :chalcedony => :crane
  :lapis      => :king
}
