// What to say when the memories leave no photos, and the ways out.
import ../album
import ../notes
import ../results
import ../rules/clash
import ../rules/memories { Memory }
import ../wording

pub view DeadEnd() {
  if not results.clashes.is_empty() {
    <section id="dead-end" class="dead-end contradiction" role="alert">
      <h3>"Something here is misremembered"</h3>
      for named in results.clashes key named[0].topic() {
        <p>{wording.contradiction(named)}</p>
        <WaysOut suspects={named}/>
      }
    </section>
  } else if results.likely.is_empty() {
    <section id="dead-end" class="dead-end" role="status">
      <h3>"The dates are possible, but no photo fits"</h3>
      <p>"Try letting go of whatever you're least sure of."</p>
      <WaysOut suspects={notes.remembered}/>
    </section>
  }
}

view WaysOut(suspects: [Memory]) {
  <ul>
    for memory in suspects key memory.topic() {
      <li>
        <button on.click={notes.forget(memory.topic())}>
          "Let go of “{wording.phrase(memory)}”"
        </button>
        <span class="muted">{outcome_of_letting_go(memory)}</span>
      </li>
    }
  </ul>
}

fn outcome_of_letting_go(memory: Memory) -> Text {
  others = clash.without(notes.remembered, memory)
  count = results.count_for(others)
  if count > 0 { return "leaves {count.with_noun("photo", "photos")}" }
  if clash.leave_a_date(album.library, others) { return "still leaves none" }
  "another contradiction remains"
}
