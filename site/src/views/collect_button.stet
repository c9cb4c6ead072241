import icons { Icon }
import ../collecting
import ../rules/photos { Photo }

// Collects the photos, or puts them back if they're all collected already.
pub view CollectButton(photos: [Photo], children: view(), ...button) {
  <button
    data-collect=""
    aria-pressed={collecting.are_collected(photos)}
    on.click={collecting.toggle(photos)}
    ...
  >
    <Icon name={icons.heart}/>children()
  </button>
}
