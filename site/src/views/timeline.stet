// The library's years from left to right, with a lane for the dates that each memory leaves.
import icons { Icon }
import ../album
import ../notes
import ../results
import ../rules/memories { Memory }
import ../rules/spans { Span }

pub view Timeline() {
  <section class="timeline" aria-label="Timeline" tabindex="-1">
    for i, memory in notes.remembered key memory.topic() {
      <Lane memory={memory} left={results.count_for(notes.remembered[..i + 1])}/>
    }
  </section>
}

// `left` is how many photos fit this memory and those above it.
view Lane(memory: Memory, left: Int) {
  <div class="lane" class.clashing={results.clashing.has(memory)}>
    <div class="caption">
      <button
        class="ghost icon small"
        aria-label="Forget {notes.phrase(memory)}"
        on.click={notes.forget(memory.topic())}
      >
        <Icon name={icons.x}/>
      </button>
      <span class="phrase">{notes.phrase(memory)}</span>
    </div>
    <svg
      class="track"
      viewBox="0 0 {album.scale.months()} 1"
      preserveAspectRatio="none"
      aria-hidden="true"
    >
      <Bands dates={memory.dates(album.library)} height={1}/>
    </svg>
    <span class="left">"{left.with_commas()} left"</span>
  </div>
}

view Bands(dates: [Span], height: Int) {
  for span in dates key span.first {
    (start, end) = (album.scale.position(span.first), album.scale.position(span.last))
    <rect
      class="band"
      x={start.to_fixed(1)}
      width={max(end - start, 0.3).to_fixed(1)}
      height={height}
    />
  }
}
