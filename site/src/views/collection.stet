// The likely pictures that have been put aside. They stay here whatever the memories say.
import browser
import icons { Icon }
import ../album
import ../collecting
import ../notes
import ../results
import ../rules/captions
import ../rules/cards
import ./tile { Tile }

fn download_list() {
  lines = collecting.collected.map(photo => "Photo {photo.id}: {captions.photo_label(photo)}\n")
  Files.download(File([lines.join("")], "collected-photos.txt"))
}

fn put_all_back() {
  collecting.put_back(collecting.collected.map(photo => photo.id))
}

pub view Collection() {
  if collecting.collected.is_empty() {
    <div class="empty">
      <Icon name={icons.heart}/>
      <p>"Press the heart on any photo that might be the one, and it will wait for you here."</p>
    </div>
    return
  }

  <div class="row">
    <button on.click={download_list()}><Icon name={icons.download}/>"Download the list"</button>
    <button class="ghost" on.click={put_all_back()}>"Put them all back"</button>
  </div>
  <div class="cards collection" tabindex="-1">
    for card in cards.arrange(album.library, notes.book.collection) key card[0].id {
      top = card[0]
      <figure>
        <Tile photo={top} frames={card}/>
        <figcaption>
          <b>{captions.photo_title(top)}</b>
          <small class="muted">{captions.photo_date(top)}</small>
          if not card.any(photo => results.current.keeps(photo)) {
            <span class="badge warning">"Doesn't fit your memories"</span>
          }
        </figcaption>
      </figure>
    }
  </div>
}
