// A run of "before or after this?" questions.
import icons { Icon }
import widgets/dialog { Dialog }
import ../album
import ../browsing
import ../notes
import ../results
import ../rules/captions
import ../rules/library { Occasion }
import ../rules/questions
import ../scene/scene { Scene }
import ./viewer

pub view Jog(on.close) {
  var skipped: List<Int> = []
  live asked = questions.next(album.library, results.likely, notes.book, @skipped)

  fn show_results() {
    browsing.show_results()
    on.close()
  }

  fn look_through(occasion: Occasion) {
    viewer.open(occasion.photos[0])
    on.close()
  }

  <Dialog class="jog" aria-label="Jog my memory" on.close={on.close()}>
    if @asked is some(occasion) {
      <h2>"Was it before or after this?"</h2>
      <Reminder occasion={occasion}/>
      <div class="answers">
        <button class="primary" on.click={notes.remember(:landmark(occasion.id(), :before))}>
          <Icon name={icons.arrow_left}/>"Before this"
        </button>
        <button class="primary" on.click={notes.remember(:landmark(occasion.id(), :after))}>
          "After this"<Icon name={icons.arrow_right}/>
        </button>
        <button on.click={@skipped.push(occasion.id())}>"I can't say"</button>
        <button on.click={look_through(occasion)}>"It was then!"</button>
      </div>
    } else {
      <h2>"That's as far as questions go"</h2>
    }
    <button class="link" on.click={show_results()}>
      "Show the {results.likely.size.with_noun("photo", "photos")} left"
    </button>
  </Dialog>
}

view Reminder(occasion: Occasion) {
  <div class="fan">
    for i, stack in occasion.stacks[..min(3, occasion.stacks.size)] key i {
      <div><Scene photo={stack[0]}/></div>
    }
  </div>
  <hgroup>
    <h3>{notes.book.landmarks.get(occasion.id()) else captions.occasion_title(occasion)}</h3>
    <p>{captions.occasion_date(occasion)}</p>
  </hgroup>
}
