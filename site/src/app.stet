import widgets/toasts { ToastList }
import widgets/tooltips { Tooltips }
import ./album { FamilyRoll, Roll }
import ./views/dead_end { DeadEnd }
import ./views/headline { Headline }
import ./views/hunt { HuntBanner }
import ./views/naming { Naming }
import ./views/phone { PhoneQuestions }
import ./views/recall { Recall }
import ./views/shelves { Shelves }
import ./views/timeline { Timeline }
import ./views/viewer { Viewer }

with Roll = FamilyRoll {}

view Page() {
  <div class="app">
    <aside aria-label="What you remember">
      <hgroup>
        <h1>"Find That Old Photo"</h1>
        <p>"Answer only what you half remember."</p>
      </hgroup>
      <Recall/>
    </aside>
    <main>
      <HuntBanner/>
      <Headline/>
      <Timeline/>
      <DeadEnd/>
      <Shelves/>
    </main>
    <PhoneQuestions/>
    <Viewer/>
    <Naming/>
    <ToastList/>
    <Tooltips/>
  </div>
}
