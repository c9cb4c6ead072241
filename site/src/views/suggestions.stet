// Turning points, offered as landmarks.
import ../album
import ../notes
import ../rules/captions
import ../rules/turning_points
import ./landmarks { Sides }
import ./naming { NameButton }
import ./tile { Tile }

live points = turning_points.find(album.library)

pub view Suggestions() {
  <p class="muted">
    "These occasions stand out, so they make good landmarks. Name the ones you remember."
  </p>
  <div class="cards suggestions">
    for point in @points key point.occasion.id() {
      date = captions.occasion_date(point.occasion)
      cover = point.occasion.cover()
      <figure>
        <Tile photo={cover} frames={[cover]}/>
        <figcaption>
          <b>{point.reason}</b>
          <small class="muted">{date}</small>
          <div class="row">
            <Sides occasion={point.occasion.id()} name={date}/>
            <NameButton occasion={point.occasion}/>
          </div>
        </figcaption>
      </figure>
    }
  </div>
}
