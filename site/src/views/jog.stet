// A run of questions: what's in the picture, and then "before or after this?".
import browser
import icons { Icon }
import widgets/dialog { Dialog }
import ../album
import ../browsing
import ../notes
import ../results
import ../rules/before_or_after
import ../rules/captions
import ../rules/choices { Choice }
import ../rules/library { Occasion }
import ../rules/memories { Side }
import ../rules/picture_questions { PictureQuestion }
import ../scene/scene { Scene }
import ./offers { Offers }
import ./viewer

var was_last_press_here = false

// A slow phone can hear the second half of a double tap too late for Stet to drop it, but the
// browser's count is still right. This outlasts the dialog, since an answer may open the viewer.
task drop_late_halves {
  document.on_click(click => drop_if_second_half(click), capture: true)
}

fn drop_if_second_half(click: browser.PointerEvent) {
  if click.detail <= 1 {
    @was_last_press_here = click.target?.as<Element>()?.closest(".jog") is not none
  } else if @was_last_press_here {
    click.stop_propagation()
  }
}

pub view Jog(on.close) {
  var passed: List<PictureQuestion> = []
  var skipped: List<Int> = []
  live about_picture = picture_questions.first_open(album.library, notes.remembered, @passed)
  live asked = before_or_after.next_occasion(album.library, results.likely, notes.book, @skipped)

  // The button that was pressed goes with its question, so the focus moves to the next question.
  fn answer(choice: Choice) {
    notes.remember(choice.alone())
    Window.focus("jog-question")
  }

  fn pass(question: PictureQuestion) {
    @passed.push(question)
    Window.focus("jog-question")
  }

  fn answer_side(occasion: Occasion, side: Side) {
    notes.remember(:landmark(occasion.id(), side))
    focus_next("jog-{side.name}")
  }

  fn skip(occasion: Occasion) {
    @skipped.push(occasion.id())
    focus_next("jog-skip")
  }

  // Every "before or after this?" has the same answers, so the focus stays on the one it was on.
  fn focus_next(button: Str) {
    Window.focus(if @asked is none { "jog-question" } else { button })
  }

  fn show_results() {
    browsing.show_results()
    on.close()
  }

  fn look_through(occasion: Occasion) {
    viewer.open(occasion.photos[0])
    on.close()
  }

  // The keys give each question its own buttons. Stet drops the second half of a double click or
  // tap only if it lands on another control than the first did.
  <Dialog class="jog" aria-label="Jog my memory" on.close={on.close()}>
    if @about_picture is some(next) {
      <Title text={next.question.title}/>
      <Offers question={next.question} offers={next.offers} on.choose={answer(value)}/>
      <button key={next.question} on.click={pass(next.question)}>"I can't say"</button>
    } else if @asked is some(occasion) {
      <Title text="Was it before or after this?"/>
      <Reminder occasion={occasion}/>
      <div class="answers" key={occasion.id()}>
        <button id="jog-before" class="primary" on.click={answer_side(occasion, :before)}>
          <Icon name={icons.arrow_left}/>"Before this"
        </button>
        <button id="jog-after" class="primary" on.click={answer_side(occasion, :after)}>
          "After this"<Icon name={icons.arrow_right}/>
        </button>
        <button id="jog-skip" on.click={skip(occasion)}>"I can't say"</button>
        <button on.click={look_through(occasion)}>"It was then!"</button>
      </div>
    } else {
      <Title text="That's as far as questions go"/>
    }
    <button class="link" on.click={show_results()}>
      "Show the {results.likely.size.with_noun("photo", "photos")} left"
    </button>
  </Dialog>
}

view Title(text: Str) { <h2 id="jog-question" tabindex="-1">{text}</h2> }

view Reminder(occasion: Occasion) {
  <div class="fan">
    for i, stack in occasion.stacks[..min(3, occasion.stacks.size)] key i {
      <div><Scene photo={stack[0]}/></div>
    }
  </div>
  <hgroup>
    <h3>{notes.book.landmarks.get(occasion.id()) else captions.occasion_title(occasion)}</h3>
    <p>{captions.occasion_date(occasion)}</p>
  </hgroup>
}
