// One photo up close, with the whole of its occasion and the occasions on either side.
import icons { Icon }
import extra/zoomable { Zoom, Zoomable }
import widgets/dialog { Dialog }
import ../album
import ../notes
import ../results
import ../rules/captions { listed }
import ../rules/day_parts { DayPart }
import ../rules/library { Occasion }
import ../rules/neighbors
import ../rules/photos { Photo }
import ../rules/verdict
import ../scene/scene { Scene }
import ../wording
import ./collect_button { CollectButton }
import ./hunt { GuessButton }
import ./landmarks { Sides }
import ./naming { NameButton }

var opened: Photo? = none
var zoom = Zoom()

// The frames of a stack are nearly alike, so they share a zoom, to compare one detail in them all.
pub fn open(photo: Photo) {
  is_same_stack = @opened is some(shown) and album.library.are_in_one_stack(shown, photo)
  if not is_same_stack { @zoom = Zoom() }
  @opened = photo
}

// The picture has its own arrow keys. These are for when the focus is elsewhere in the dialog.
fn step_by_key(key: Str, occasion: Occasion, current: Int) {
  step = match key {
    "ArrowLeft" => -1
    "ArrowRight" => 1
    else => return
  }

  index = occasion.photos.find_where(photo => photo.id == current) else return
  open(occasion.photos.get(index + step) else return)
}

pub view Viewer() {
  photo = @opened else return
  position = album.library.position_of(photo.id) else panic("every photo has an occasion")
  occasion = album.library.occasions[position]
  index = occasion.photos.find(photo) else panic("the photo is in its occasion")

  <Dialog class="viewer" aria-label="Photo" on.close={@opened = none}>
    <div class="stage">
      <Zoomable
        label={captions.photo_label(photo)}
        zoom={edit @zoom}
        index={index}
        count={occasion.photos.size}
        on.swipe={open(occasion.photos[value])}
      >
        <Scene photo={photo}/>
      </Zoomable>
    </div>
    <div class="details" on.keydown={step_by_key(event.key, occasion, photo.id)}>
      <Details photo={photo} occasion={occasion}/>
      <div class="part neighbors">
        <Neighbor label="What came before" offered={neighbors.before(album.library, occasion)}/>
        <Neighbor label="What came after" offered={neighbors.after(album.library, occasion)}/>
      </div>
    </div>
    <Filmstrip occasion={occasion} current={photo.id}/>
  </Dialog>
}

view Details(photo: Photo, occasion: Occasion) {
  <header>
    <hgroup>
      <h2>{captions.photo_title(photo)}</h2><p class="taken">{captions.photo_date(photo)}</p>
    </hgroup>
    <button class="ghost icon" aria-label="Close" on.click={@opened = none}>
      <Icon name={icons.x}/>
    </button>
  </header>
  if not notes.remembered.is_empty() {
    <p class="reason" class.out={not results.current.keeps(photo)}>{reason(photo)}</p>
  }
  <div class="row">
    <CollectButton photos={[photo]}>
      if notes.book.collection.has(photo.id) { "Collected" } else { "Collect" }
    </CollectButton>
    <GuessButton key={photo.id} photo={photo}/>
  </div>
  <div class="part">
    <h3>{captions.occasion_title(occasion)}</h3>
    <small class="muted">"Was the one you want taken before or after this?"</small>
    <div class="row">
      <Sides occasion={occasion.id()} name="this occasion"/><NameButton occasion={occasion}/>
    </div>
    if not results.clashes.is_empty() {
      <div id="viewer-clash" role="alert">
        for named in results.clashes key named[0].topic() { <p>{wording.contradiction(named)}</p> }
      </div>
    }
  </div>
}

fn reason(photo: Photo) -> Text {
  match verdict.judge(photo, notes.remembered, album.library) {
    :fits => "This fits everything you remember."
    :could_fit(parts, times) => {
      dates = listed(parts.map(captions.dates), conjunction: "or")
      hours = if times == DayPart.all { "" } else { ", {wording.phrase(:day_parts(times))}" }
      "This print fits if it's from {dates}{hours}."
    }
    :ruled_out_by(memories) => {
      quoted = memories.map(memory => "“{wording.phrase(memory)}”")
      "This wasn't taken {listed(quoted, conjunction: "or")}."
    }
    :ruled_out_together => "No one date in this print's range fits everything you remember."
  }
}

view Neighbor(label: Str, offered: Occasion?) {
  occasion = offered else return

  <button class="plain neighbor" aria-label={label} on.click={open(occasion.photos[0])}>
    <Scene photo={occasion.photos[0]}/>
    <b>{label}</b>
    <small class="muted">{captions.occasion_date(occasion)}</small>
  </button>
}

// The stacks are unfolded here, and photos that the memories rule out are only dimmed.
view Filmstrip(occasion: Occasion, current: Int) {
  task follow_current {
    restart on current

    await next_draw()
    Window.scroll_into_view("frame-{current}")
  }

  <div
    class="filmstrip"
    role="group"
    aria-label="The whole occasion"
    on.keydown={step_by_key(event.key, occasion, current)}
  >
    for stack in occasion.stacks key stack[0].id {
      <div class="frames" class.burst={stack.size > 1}>
        for photo in stack {
          is_collected = notes.book.collection.has(photo.id)
          <button
            id="frame-{photo.id}"
            class="plain frame"
            class.dimmed={not results.current.keeps(photo)}
            aria-label={captions.photo_label(photo)}
            aria-description={if is_collected { "Collected" } else { none }}
            aria-current={photo.id == current}
            on.click={open(photo)}
          >
            <Scene photo={photo}/>
            if is_collected { <span class="collected"><Icon name={icons.heart}/></span> }
          </button>
        }
      </div>
    }
  </div>
}
