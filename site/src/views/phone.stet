// On a narrow screen the questions are in a sheet, so that the photos come first.
import icons { Icon }
import widgets/dialog { Sheet }
import ../browsing
import ../results
import ./recall { Recall }

pub view PhoneQuestions() {
  <button class="primary opener" on.click={browsing.set_sheet_open(true)}>
    <Icon name={icons.sliders_horizontal}/>"What do you remember?"
  </button>
  if browsing.is_sheet_open {
    <Sheet
      class="questions"
      side={:bottom}
      aria-label="What you remember"
      on.close={browsing.set_sheet_open(false)}
    >
      // A box that scrolls would otherwise get the focus in place of the first question.
      <div class="answers"><Recall takes_focus={true}/></div>
      <div class="strip">
        <button class="primary done" on.click={browsing.show_results()}>
          if results.likely.is_empty() {
            "See why nothing fits"
          } else {
            "Show {results.likely.size.with_noun("photo", "photos")}"
          }
        </button>
      </div>
    </Sheet>
  }
}
