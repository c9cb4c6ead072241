// Giving an occasion a name, which makes it a landmark.
import icons { Icon }
import widgets/dialog { Dialog }
import ../notes
import ../rules/captions
import ../rules/library { Occasion }
import ../rules/notebook { NameProblem }
import ../scene/scene { Scene }

var being_named: Occasion? = none

pub fn begin(occasion: Occasion) { @being_named = occasion }

pub view NameButton(occasion: Occasion) {
  live name = notes.book.landmarks.get(occasion.id())
  live verb = if @name is none { "Name" } else { "Rename" }

  <button
    class="small name-button"
    class.ghost={@name is none}
    aria-label="{@verb} the occasion of {captions.dates(occasion.span())}"
    on.click={begin(occasion)}
  >
    <Icon name={icons.flag}/>{@name else "Name it"}
  </button>
}

pub view Naming() {
  if @being_named is some(occasion) { <NameForm key={occasion.id()} occasion={occasion}/> }
}

view NameForm(occasion: Occasion) {
  var name = notes.book.landmarks.get(occasion.id()) else ""
  var problem: NameProblem? = none

  fn save() {
    notes.name(occasion.id(), @name) catch refusal {
      @problem = refusal
      return
    }

    @being_named = none
  }

  fn remove() {
    notes.unname(occasion.id())
    @being_named = none
  }

  <Dialog class="naming" aria-label="Name this occasion" on.close={@being_named = none}>
    <form on.submit={save()}>
      <Scene photo={occasion.cover()}/>
      <hgroup>
        <h2>{captions.occasion_title(occasion)}</h2>
        <p>{captions.occasion_date(occasion)}</p>
      </hgroup>
      <label>
        "What does the family call it?"
        <input
          autofocus
          autocomplete="off"
          placeholder="the wedding, Maya was born…"
          aria-invalid={@problem is not none}
          value={edit @name}
          on.input={@problem = none}
        />
      </label>
      if @problem is some(refusal) { <p class="danger" role="alert">{refusal.message}</p> }
      <footer>
        <button class="primary">"Save landmark"</button>
        <button type="button" on.click={@being_named = none}>"Cancel"</button>
        if notes.book.landmarks.has(occasion.id()) {
          <button type="button" class="ghost" on.click={remove()}>"Remove name"</button>
        }
      </footer>
    </form>
  </Dialog>
}
