import icons { Icon }
import ../collecting
import ../notes
import ../rules/captions
import ../rules/photos { Photo }
import ../scene/scene { Scene }
import ./viewer

// A stack of one or more frames, with `photo` on top.
pub view Tile(photo: Photo, frames: [Photo]) {
  <div class="tile" class.stacked={frames.size > 1} class.scanned={photo.is_print()}>
    <button
      class="plain picture"
      aria-label="Open {captions.photo_label(photo)}"
      on.click={viewer.open(photo)}
    >
      <Scene photo={photo}/>
    </button>
    <Heart top={photo} frames={frames}/>
    if frames.size > 1 {
      <span class="tag"><Icon name={icons.layers}/>"{frames.size}"</span>
    }
    if photo.is_print() { <span class="tag">"Print"</span> }
  </div>
}

view Heart(top: Photo, frames: [Photo]) {
  live collected = frames.map(frame => frame.id).filter(id => notes.book.collection.has(id))
  live is_lit = not @collected.is_empty()
  live is_counted = @is_lit and frames.size > 1

  <button
    class="plain heart"
    data-collect=""
    aria-label="Collect {captions.photo_label(top)}"
    aria-description={if @is_counted { "{@collected.size} collected" } else { none }}
    aria-pressed={@is_lit}
    on.click={if @is_lit { collecting.put_back(@collected) } else { collecting.collect([top.id]) }}
  >
    <Icon name={icons.heart}/>
    if @is_counted { <span class="count">"{@collected.size}"</span> }
  </button>
}
