// The questions down the side of the page. Each answer is a memory.
import icons { Icon }
import text_search
import unicode
import widgets/combobox { MultiSelect, Option }
import ../album
import ../notes
import ../rules/calendar { Season }
import ../rules/day_parts { DayPart }
import ../rules/photos { Person }
import ../rules/picture_questions { PictureQuestion }
import ../rules/places { Place }
import ../scene/scene { Portrait }
import ./landmarks { Landmarks }
import ./offers { Offers }

pub view Recall(takes_focus: Bool = false) {
  <section><h2>"What time of year?"</h2><Seasons takes_focus={takes_focus}/></section>
  <section><h2>"Before or after what?"</h2><Landmarks/></section>
  <section>
    <h2>"Who's in it?"</h2>
    <div class="people">
      for person in Person.all { <PersonButton person={person}/> }
    </div>
    <small class="muted">"Press once for in the picture, twice for not in it."</small>
  </section>
  for question in PictureQuestion.all {
    <section>
      <h2>{question.title}</h2>
      <Offers
        question={question}
        offers={question.offers(notes.remembered, album.library)}
        on.choose={notes.toggle_choice(value)}
      />
    </section>
  }
  <section><h2>"What time of day?"</h2><DayParts/></section>
  <section><h2>"Where might it be?"</h2><Places/></section>
}

view Seasons(takes_focus: Bool) {
  live chosen: List<Season> = if notes.book.memory_of(:seasons) is some(:seasons(seasons)) {
    seasons
  } else {
    []
  }

  fn toggle(season: Season) {
    seasons = Season.all.filter(other => @chosen.has(other) != (other == season))
    if seasons.is_empty() { notes.forget(:seasons) } else { notes.remember(:seasons(seasons)) }
  }

  <div class="seasons">
    for season in Season.all {
      <button
        class="season-{season.name}"
        aria-pressed={@chosen.has(season)}
        data-tip={season.months}
        autofocus={takes_focus and season == Season.all[0]}
        on.click={toggle(season)}
      >
        match season {
          :winter => <Icon name={icons.snowflake}/>
          :spring => <Icon name={icons.flower_2}/>
          :summer => <Icon name={icons.sun}/>
          :autumn => <Icon name={icons.leaf}/>
        }
        {season.label}
      </button>
    }
  </div>
}

view DayParts() {
  live chosen: List<DayPart> = if notes.book.memory_of(:day_parts) is some(:day_parts(parts)) {
    parts
  } else {
    []
  }

  fn toggle(part: DayPart) {
    parts = DayPart.all.filter(other => @chosen.has(other) != (other == part))
    if parts.is_empty() { notes.forget(:day_parts) } else { notes.remember(:day_parts(parts)) }
  }

  <div class="day-parts">
    for part in DayPart.all {
      <button
        class="part-{part.name}"
        aria-pressed={@chosen.has(part)}
        data-tip={part.hours}
        on.click={toggle(part)}
      >
        match part {
          :morning => <Icon name={icons.sunrise}/>
          :afternoon => <Icon name={icons.sun}/>
          :evening => <Icon name={icons.moon}/>
        }
        {part.label}
      </button>
    }
  </div>
}

view PersonButton(person: Person) {
  live is_in = notes.remembered.has(:person(person, true))
  live is_out = notes.remembered.has(:person(person, false))
  live answer = if @is_in { "in the picture" } else if @is_out { "not in it" } else { "not sure" }

  fn next_answer() {
    if @is_out {
      notes.forget(:person(person))
    } else {
      notes.remember(:person(person, not @is_in))
    }
  }

  <button
    class="plain person"
    class.present={@is_in}
    class.absent={@is_out}
    aria-label="{person.label}: {@answer}"
    on.click={next_answer()}
  >
    <span class="face"><Portrait person={person}/></span>
    {person.label}
    if @is_in { <span class="mark"><Icon name={icons.check}/></span> }
    if @is_out { <span class="mark"><Icon name={icons.x}/></span> }
  </button>
}

fn option_for(place: Place) -> Option { Option { value: place.name, label: place.label } }

view Places() {
  var typed = ""
  live chosen: List<Place> = if notes.book.memory_of(:places) is some(:places(places)) {
    places
  } else {
    []
  }

  live offered = Place.all.filter(place => text_search.contains(place.label, unicode.trim(@typed)))

  fn choose(options: [Option]) {
    places = options.filter_map(option => Place.from_name(option.value))
    if places.is_empty() { notes.forget(:places) } else { notes.remember(:places(places)) }
  }

  <MultiSelect
    aria-label="Places"
    placeholder="Add a place"
    chosen={@chosen.map(option_for)}
    options={@offered.map(option_for)}
    on.search={@typed = value}
    on.change={choose(value)}
  />
}
