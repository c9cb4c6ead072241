// The tabs under the timeline.
import widgets/tabs { Panel, Tabs }
import ../browsing { Shelf }
import ../collecting
import ../results
import ./collection { Collection }
import ./occasions { Occasions }
import ./suggestions { Suggestions }

pub view Shelves() {
  <div id="results">
    <Tabs
      id="shelves"
      aria-label="Photos"
      items={Shelf.all}
      selected={browsing.shelf}
      on.select={browsing.open(value)}
    >
      view label(shelf) {
        {shelf.label}
        if shelf == :collection { " ({collecting.collected.size})" }
      }
    </Tabs>
    <Panel id="shelves">
      match browsing.shelf {
        :likely if results.likely.is_empty() => <p class="empty">
          "Let go of a memory, and the photos will come back."
        </p>
        :likely => <Occasions/>
        :turning_points => <Suggestions/>
        :collection => <Collection/>
      }
    </Panel>
  </div>
}
