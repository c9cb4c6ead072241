import icons { Icon }
import ../rules/captions
import ../rules/photos { Photo }
import ../scene/scene { Scene }
import ./collect_button { CollectButton }
import ./viewer

// One photo, or the top one of a stack of several frames.
pub view Tile(photo: Photo, frames: Int = 1) {
  <div class="tile" class.stacked={frames > 1} class.scanned={photo.is_print()}>
    <button
      class="plain picture"
      aria-label="Open {captions.photo_label(photo)}"
      on.click={viewer.open(photo)}
    >
      <Scene photo={photo}/>
    </button>
    <CollectButton
      class="plain heart"
      aria-label="Collect {captions.photo_label(photo)}"
      photos={[photo]}
    />
    if frames > 1 {
      <span class="tag"><Icon name={icons.layers}/>"{frames}"</span>
    }
    if photo.is_print() { <span class="tag">"Print"</span> }
  </div>
}
