import icons { Icon }
import ../rules/captions
import ../rules/photos { Photo }
import ../scene/scene { Scene }

// One photo, or the top one of a stack of several frames.
pub view Tile(photo: Photo, frames: Int = 1) {
  <div class="tile" class.stacked={frames > 1} class.scanned={photo.is_print()}>
    <div class="picture" role="img" aria-label={captions.photo_label(photo)}>
      <Scene photo={photo}/>
    </div>
    if frames > 1 {
      <span class="tag"><Icon name={icons.layers}/>"{frames}"</span>
    }
    if photo.is_print() { <span class="tag">"Print"</span> }
  </div>
}
