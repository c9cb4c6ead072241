// The occasions that have names, and the buttons that place the picture beside an occasion.
import icons { Icon }
import ../browsing
import ../notes
import ../rules/captions
import ../rules/memories { Memory, Side }
import ../scene/scene { Scene }
import ./naming

pub view Landmarks() {
  <ul class="landmarks">
    for (occasion, name) in notes.landmarks key occasion.id() {
      <li>
        <div class="cover"><Scene photo={occasion.cover()}/></div>
        <p><b>{name}</b><small class="muted">{captions.occasion_date(occasion)}</small></p>
        <button
          class="ghost icon small"
          aria-label="Rename {name}"
          data-tip="Rename"
          on.click={naming.begin(occasion)}
        >
          <Icon name={icons.pencil}/>
        </button>
        <Sides occasion={occasion.id()} name={name}/>
      </li>
    }
  </ul>
  if notes.landmarks.is_empty() {
    <small class="muted">"Name an occasion, and it will appear here."</small>
  }
  <button class="ghost small" on.click={show_turning_points()}>
    <Icon name={icons.flag}/>"Find more landmarks"
  </button>
}

fn show_turning_points() {
  browsing.open(:turning_points)
  Window.scroll_to("results")
}

pub view Sides(occasion: Int, name: Str) {
  fn toggle(memory: Memory) {
    if notes.remembered.has(memory) { notes.forget(memory.topic()) } else { notes.remember(memory) }
  }

  <div class="segmented sides" role="group" aria-label="When the picture was taken">
    for side in Side.all {
      memory = Memory.landmark(occasion, side)
      <button
        class="small"
        aria-label="{side.label} {name}"
        data-tip={
          if side == :around { "Within {memories.days_around} days either way" } else { none }
        }
        aria-pressed={notes.remembered.has(memory)}
        on.click={toggle(memory)}
      >
        {side.label}
      </button>
    }
  </div>
}
