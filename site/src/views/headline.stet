import icons { Icon }
import ../album
import ../fresh_start
import ../hunting
import ../notes
import ../results
import ./hunt { FirstHuntButton }
import ./jog { Jog }

pub view Headline() {
  var is_jogging = false
  live prints = results.likely.count(photo => photo.is_print())

  <header class="headline row">
    <hgroup>
      <h2 id="headline" aria-live="polite">
        if results.likely.is_empty() {
          "No photo fits all of that"
        } else {
          "{results.likely.size.with_noun("photo", "photos")} could be the one"
        }
      </h2>
      <p id="tally">
        "From {results.occasions.size} of {album.library.occasions.size} occasions"
        if @prints > 0 {
          ", with {@prints.with_noun("roughly dated print", "roughly dated prints")}"
        }
      </p>
    </hgroup>
    <div class="row end">
      if hunting.current is none {
        <button class="ghost" on.click={hunting.begin_another()}>"Chase a memory"</button>
        <FirstHuntButton class="ghost"/>
      }
      <button disabled={results.likely.is_empty()} on.click={@is_jogging = true}>
        <Icon name={icons.lightbulb}/>"Jog my memory"
      </button>
      <button class="ghost" disabled={notes.remembered.is_empty()} on.click={fresh_start.begin([])}>
        <Icon name={icons.rotate_ccw}/>"Start over"
      </button>
    </div>
  </header>
  if @is_jogging { <Jog on.close={@is_jogging = false}/> }
}
