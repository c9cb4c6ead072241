import icons { Icon }
import ../notes
import ../rules/photos { Photo }

// Collects the photos, or puts them back if they're all collected already.
pub view CollectButton(photos: [Photo], children: view(), ...button) {
  <button
    data-collect=""
    aria-pressed={notes.are_collected(photos)}
    on.click={notes.toggle_collected(photos)}
    ...
  >
    <Icon name={icons.heart}/>children()
  </button>
}
