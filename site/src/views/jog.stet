// A run of questions: what's in the picture, and then "before or after this?".
import icons { Icon }
import widgets/dialog { Dialog }
import ../album
import ../browsing
import ../notes
import ../results
import ../rules/before_or_after
import ../rules/captions
import ../rules/choices { Choice }
import ../rules/library { Occasion }
import ../rules/memories { Side }
import ../rules/picture_questions { OpenQuestion, PictureQuestion }
import ../scene/scene { Scene }
import ./double_press  // This is for its task, which starts with the page.
import ./offers { Offers }
import ./viewer

pub view Jog(on.close) {
  // These last until the dialog closes, even if an Undo reopens a question about the picture.
  var passed_questions: List<PictureQuestion> = []
  var passed_occasions: List<Int> = []
  live open_question =
    picture_questions.first_open(album.library, notes.remembered, @passed_questions)

  fn show_results() {
    browsing.show_results()
    on.close()
  }

  <Dialog class="jog" aria-label="Jog my memory" on.close={on.close()}>
    if @open_question is some(open) {
      <AboutPicture open={open} passed={edit @passed_questions}/>
    } else {
      <BeforeOrAfter passed={edit @passed_occasions} on.close={on.close()}/>
    }
    <button class="link" on.click={show_results()}>
      "Show the {results.likely.size.with_noun("photo", "photos")} left"
    </button>
  </Dialog>
}

view AboutPicture(open: OpenQuestion, edit passed: List<PictureQuestion>) {
  // The button that was pressed goes with its question, so the focus moves to the next question.
  fn answer(choice: Choice) {
    notes.remember(choice.alone())
    Window.focus("jog-question")
  }

  fn pass() {
    @passed.push(open.question)
    Window.focus("jog-question")
  }

  <Title text={open.question.title}/>
  <Offers question={open.question} offers={open.offers} on.choose={answer(value)}/>

  // double_press.stet says why this has a key.
  <button key={open.question} on.click={pass()}>"I can't say"</button>
}

view BeforeOrAfter(edit passed: List<Int>, on.close) {
  live next_occasion =
    before_or_after.next_occasion(album.library, results.likely, notes.book, @passed)

  fn answer(occasion: Occasion, side: Side) {
    notes.remember(:landmark(occasion.id(), side))
    keep_focus_on("jog-{side.name}")
  }

  fn pass(occasion: Occasion) {
    @passed.push(occasion.id())
    keep_focus_on("jog-pass")
  }

  // Every "before or after this?" has the same answers, so the focus stays on the one it was on.
  fn keep_focus_on(button: Str) {
    Window.focus(if @next_occasion is none { "jog-question" } else { button })
  }

  fn look_through(occasion: Occasion) {
    viewer.open(occasion.photos[0])
    on.close()
  }

  if @next_occasion is some(occasion) {
    <Title text="Was it before or after this?"/>
    <Reminder occasion={occasion}/>
    // double_press.stet says why this has a key.
    <div class="answers" key={occasion.id()}>
      <button id="jog-before" class="primary" on.click={answer(occasion, :before)}>
        <Icon name={icons.arrow_left}/>"Before this"
      </button>
      <button id="jog-after" class="primary" on.click={answer(occasion, :after)}>
        "After this"<Icon name={icons.arrow_right}/>
      </button>
      <button id="jog-pass" on.click={pass(occasion)}>"I can't say"</button>
      <button on.click={look_through(occasion)}>"It was then!"</button>
    </div>
  } else {
    <Title text="That's as far as questions go"/>
  }
}

view Title(text: Str) { <h2 id="jog-question" tabindex="-1">{text}</h2> }

view Reminder(occasion: Occasion) {
  <div class="fan">
    for i, stack in occasion.stacks[..min(3, occasion.stacks.size)] key i {
      <div><Scene photo={stack[0]}/></div>
    }
  </div>
  <hgroup>
    <h3>{notes.book.landmarks.get(occasion.id()) else captions.occasion_title(occasion)}</h3>
    <p>{captions.occasion_date(occasion)}</p>
  </hgroup>
}
