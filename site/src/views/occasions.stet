// The list of occasions, a page at a time.
import icons { Icon }
import ../browsing
import ../collecting
import ../results
import ../rules/captions
import ../rules/library { Occasion }
import ./collect_button { CollectButton }
import ./naming { NameButton }
import ./tile { Tile }

pub view Occasions() {
  <ol class="occasions">
    for occasion in browsing.shown key occasion.id() { <OccasionRow occasion={occasion}/> }
  </ol>
  <nav class="pager" aria-label="Pages">
    <button disabled={browsing.start == 0} on.click={browsing.show_earlier()}>
      <Icon name={icons.arrow_left}/>"Earlier"
    </button>
    <span>"Occasions {browsing.start + 1}–{browsing.end} of {browsing.total}"</span>
    <button disabled={browsing.end == browsing.total} on.click={browsing.show_later()}>
      "Later"<Icon name={icons.arrow_right}/>
    </button>
  </nav>
}

view OccasionRow(occasion: Occasion) {
  live stacks = results.current.sift(occasion)
  live kept = @stacks.flat_map(stack => stack.kept)
  live whole = occasion.photos.size.with_noun("photo", "photos")

  <li id="occasion-{occasion.id()}" class="occasion">
    <header>
      <p class="date">{captions.occasion_date(occasion)}</p>
      <h3>{captions.occasion_title(occasion)}</h3>
      <p class="share muted">
        if @kept.size < occasion.photos.size { "{@kept.size} of {@whole}" } else { {@whole} }
      </p>
      <div class="actions">
        <NameButton occasion={occasion}/>
        <CollectButton
          class="ghost small"
          aria-label="Collect the likely photos of {captions.dates(occasion.span())}"
          photos={@kept}
        >
          if collecting.are_collected(@kept) { "Collected" } else { "Collect {@kept.size}" }
        </CollectButton>
      </div>
    </header>
    <div class="tiles">
      for i, stack in @stacks key i {
        top = stack.kept.first() else continue
        <Tile photo={top} frames={stack.frames}/>
      }
    </div>
  </li>
}
