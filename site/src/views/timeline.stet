// The library's years from left to right, with a lane for the dates that each memory leaves.
import icons { Icon }
import ../album
import ../browsing
import ../notes
import ../results
import ../rules/flags
import ../rules/memories { Memory }
import ../rules/spans { Span }
import ../wording

pub view Timeline() {
  <section class="timeline" aria-label="Timeline" tabindex="-1">
    <div class="lane overview">
      <ul class="legend">
        <li class="likely">"Likely photos, by month"</li>
        <li class="ruled-out">"Photos ruled out"</li>
        <li class="possible">"Possible dates"</li>
        <li class="prints">"Prints that could fit"</li>
      </ul>
      <div><Flags><Chart/></Flags><Years/></div>
    </div>
    for i, memory in notes.remembered key memory.topic() {
      <Lane memory={memory} left={results.count_for(notes.remembered[..i + 1])}/>
    }
  </section>
}

view Chart() {
  live all = album.scale.tally(album.library.photos)
  live tallest = @all.max() else 1
  live prints = results.occasions.filter(it => it.is_prints()).map(it => it.span())

  <svg
    class="chart"
    viewBox="0 {-@tallest} {album.scale.months()} {@tallest + 8}"
    preserveAspectRatio="none"
    role="img"
    aria-label="Photos in each month, with those that fit picked out"
  >
    <g transform="scale(1 -1)">
      <g class="possible"><Bands dates={results.current.dates} height={@tallest}/></g>
      <g class="ruled-out"><Bars counts={@all}/></g>
      <g class="likely"><Bars counts={album.scale.tally(results.likely)}/></g>
    </g>
    <g class="prints" transform="translate(0 3)" fill-opacity=".7">
      <Bands dates={@prints} height={4}/>
    </g>
  </svg>
}

view Bars(counts: [Int]) {
  for month, count in counts key month {
    if count > 0 { <rect x={month} width=".8" height={count}/> }
  }
}

view Flags(children: view()) {
  live placed = flags.arrange(notes.landmarks.map(((occasion, _)) => {
    album.scale.position(occasion.span().middle()) / F64(album.scale.months()) * 100.0
  }))

  live rows = @placed.map(flag => flag.row + 1).max() else 0

  <div class="plot" style.padding-top="{@rows}rem">
    children()
    for i, flag in @placed key i {
      <span
        class="flag"
        class.flipped={flag.is_flipped}
        style.left="{flag.pole}%"
        style.top="{flag.row}rem"
        style.max-width="{flags.width}%"
      >
        {notes.landmarks[i].1}
      </span>
    }
  </div>
}

view Years() {
  <nav class="years" aria-label="Years">
    for year in album.scale.first_year..=album.scale.last_year {
      <button
        class="plain"
        aria-label="Go to {year}"
        aria-current={browsing.shown_years.has(year)}
        disabled={not browsing.listed_years.has(year)}
        on.click={browsing.show_year(year)}
      >
        <span class="century">"{year / 100}"</span>{(year % 100).zero_pad(2)}
      </button>
    }
  </nav>
}

// `left` is how many photos fit this memory and those above it.
view Lane(memory: Memory, left: Int) {
  <div class="lane" class.clashing={results.clashes.any(clash => clash.has(memory))}>
    <div class="caption">
      <button
        class="ghost icon small"
        aria-label="Forget {wording.phrase(memory)}"
        on.click={notes.forget(memory.topic())}
      >
        <Icon name={icons.x}/>
      </button>
      <span class="phrase">{wording.phrase(memory)}</span>
    </div>
    <svg
      class="track"
      viewBox="0 0 {album.scale.months()} 1"
      preserveAspectRatio="none"
      aria-hidden="true"
    >
      <Bands dates={memory.dates(album.library)} height={1}/>
    </svg>
    <span class="left">"{left.with_commas()} left"</span>
  </div>
}

view Bands(dates: [Span], height: Int) {
  for i, span in dates key i {
    (start, end) = (album.scale.position(span.first), album.scale.position(span.last))
    <rect
      class="band"
      x={start.to_fixed(1)}
      width={max(end - start, 0.3).to_fixed(1)}
      height={height}
    />
  }
}
