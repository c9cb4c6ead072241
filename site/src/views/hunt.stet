// The half-remembered picture at the top of the page, and the button that checks a guess at it.
import icons { Icon }
import ../album
import ../browsing
import ../fresh_start
import ../hunting
import ../notes
import ../rules/captions { listed }
import ../rules/hunts { Guess, Hunt }
import ../rules/photos { Photo }
import ../scene/scene { Scene }
import ../wording

pub view HuntBanner() {
  hunt = hunting.current else return
  photo = album.library.photo(hunt.photo)

  <section class="hunt" class.found={hunt.is_found} aria-label="A memory to chase">
    <div class="snapshot">
      <div class="haze">
        if photo is some(wanted) { <Scene photo={wanted}/> }
      </div>
    </div>
    <div class="words">
      if hunt.is_found and photo is some(wanted) {
        <small>"Found it"</small>
        <p>"{captions.photo_title(wanted)}, on {captions.dates(wanted.taken)}."</p>
        <div class="row">
          <button class="primary" on.click={hunting.begin_another()}>"Chase another memory"</button>
          <FirstHuntButton class="link"/>
        </div>
      } else {
        <Clues hunt={hunt}/>
      }
    </div>
    <button class="ghost icon" aria-label="Put this memory away" on.click={hunting.put_away()}>
      <Icon name={icons.x}/>
    </button>
  </section>
}

view Clues(hunt: Hunt) {
  fn search() {
    fresh_start.begin(hunt.clues)
    browsing.open(:likely)
  }

  <small>"All Dad remembers"</small>
  <p>"“It was {listed(hunt.clues.map(clue => wording.phrase(clue)))}.”"</p>
  <div class="row" tabindex="-1">
    if hunt.clues.all(clue => notes.remembered.has(clue)) {
      <span class="muted">
        "Add what you can make out through the haze, then open the photo that looks right."
      </span>
      if notes.remembered.any(memory => not hunt.clues.has(memory)) {
        <button class="link" on.click={search()}>"Search by this memory"</button>
      }
    } else {
      <button class="primary" on.click={search()}>"Search by this memory"</button>
    }
    <button class="link" on.click={hunting.begin_another()}>"Try another memory"</button>
    <FirstHuntButton class="link"/>
  </div>
}

pub view FirstHuntButton(...button) {
  if hunting.is_on_first { return }

  <button on.click={hunting.return_to_first()} ...>"Back to Dad's first memory"</button>
}

pub view GuessButton(photo: Photo) {
  var answer: Guess? = none

  if @answer is some(given) {
    <p class="reply" class.right={given == :right} role="status">{given.reply}</p>
  } else if hunting.current is some(hunt) and not hunt.is_found {
    <button class="primary" on.click={@answer = hunting.guess(hunt, photo)}>
      "Is this the one, Dad?"
    </button>
  }
}
