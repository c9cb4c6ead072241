// What to say when the memories leave no photos, and the ways out.
import ../notes
import ../results
import ../rules/clash
import ../rules/memories { Memory }
import ../rules/phrases

pub fn contradiction() -> Text {
  phrases.contradiction(results.clashing.map(memory => notes.phrase(memory)))
}

pub view DeadEnd() {
  if not results.clashing.is_empty() {
    <section id="dead-end" class="dead-end contradiction" role="alert">
      <h3>"Something here is misremembered"</h3>
      <p>{contradiction()}</p>
      <WaysOut suspects={results.clashing}/>
    </section>
  } else if results.likely.is_empty() {
    <section id="dead-end" class="dead-end" role="status">
      <h3>"The dates are possible, but no photo fits"</h3>
      <p>"Try letting go of whatever you're least sure of."</p>
      <WaysOut suspects={notes.remembered}/>
    </section>
  }
}

view WaysOut(suspects: [Memory]) {
  <ul>
    for memory in suspects key memory.topic() {
      count = results.count_for(clash.without(notes.remembered, memory))
      <li>
        <button on.click={notes.forget(memory.topic())}>
          "Let go of “{notes.phrase(memory)}”"
        </button>
        <span class="muted">
          if count == 0 {
            "still leaves none"
          } else {
            "leaves {count.with_noun("photo", "photos")}"
          }
        </span>
      </li>
    }
  </ul>
}
