// The questions down the side of the page. Each answer is a memory.
import icons { Icon }
import text_search
import unicode
import widgets/combobox { MultiSelect, Option }
import ../album
import ../notes
import ../rules/calendar { Season }
import ../rules/choices { Choice }
import ../rules/day_parts { DayPart }
import ../rules/photos { Person }
import ../rules/picture_questions { PictureQuestion }
import ../rules/places { Place }
import ../scene/scene { Portrait }
import ./landmarks { Landmarks }
import ./offers { Offers }

pub view Recall(takes_focus: Bool = false) {
  <section><h2>"What time of year?"</h2><Seasons takes_focus={takes_focus}/></section>
  <section><h2>"Before or after what?"</h2><Landmarks/></section>
  <section>
    <h2>"Who's in it?"</h2>
    <div class="people">
      for person in Person.all { <PersonButton person={person}/> }
    </div>
    <small class="muted">"Press once for in the picture, twice for not in it."</small>
  </section>
  for question in PictureQuestion.all {
    <section>
      <h2>{question.title}</h2>
      <Offers
        question={question}
        offers={question.offers(notes.remembered, album.library)}
        on.choose={notes.toggle_choice(value)}
      />
    </section>
  }
  <section><h2>"What time of day?"</h2><DayParts/></section>
  <section><h2>"Where might it be?"</h2><Places/></section>
}

view Seasons(takes_focus: Bool) {
  <div class="seasons">
    for season in Season.all {
      <ChoiceButton
        choice={:season(season)}
        class="season-{season.name}"
        data-tip={season.months}
        autofocus={takes_focus and season == Season.all[0]}
      >
        match season {
          :winter => <Icon name={icons.snowflake}/>
          :spring => <Icon name={icons.flower_2}/>
          :summer => <Icon name={icons.sun}/>
          :autumn => <Icon name={icons.leaf}/>
        }
        {season.label}
      </ChoiceButton>
    }
  </div>
}

view DayParts() {
  <div class="day-parts">
    for part in DayPart.all {
      <ChoiceButton choice={:day_part(part)} class="part-{part.name}" data-tip={part.hours}>
        match part {
          :morning => <Icon name={icons.sunrise}/>
          :afternoon => <Icon name={icons.sun}/>
          :evening => <Icon name={icons.moon}/>
        }
        {part.label}
      </ChoiceButton>
    }
  </div>
}

view ChoiceButton(choice: Choice, children: view(), ...button) {
  <button
    aria-pressed={choice.is_chosen(notes.remembered)}
    on.click={notes.toggle_choice(choice)}
    ...
  >
    children()
  </button>
}

view PersonButton(person: Person) {
  live is_in = notes.remembered.has(:person(person, true))
  live is_out = notes.remembered.has(:person(person, false))
  live answer = if @is_in { "in the picture" } else if @is_out { "not in it" } else { "not sure" }

  fn next_answer() {
    if @is_out {
      notes.forget(:person(person))
    } else {
      notes.remember(:person(person, not @is_in))
    }
  }

  <button
    class="plain person"
    class.present={@is_in}
    class.absent={@is_out}
    aria-label="{person.label}: {@answer}"
    on.click={next_answer()}
  >
    <span class="face"><Portrait person={person}/></span>
    {person.label}
    if @is_in { <span class="mark"><Icon name={icons.check}/></span> }
    if @is_out { <span class="mark"><Icon name={icons.x}/></span> }
  </button>
}

fn option_for(place: Place) -> Option { Option { value: place.name, label: place.label } }

view Places() {
  var typed = ""
  live chosen: List<Place> = if notes.book.memory_of(:places) is some(:places(places)) {
    places
  } else {
    []
  }

  live offered = Place.all.filter(place => text_search.contains(place.label, unicode.trim(@typed)))

  <MultiSelect
    aria-label="Places"
    placeholder="Add a place"
    chosen={@chosen.map(option_for)}
    options={@offered.map(option_for)}
    on.search={@typed = value}
    on.change={notes.pick_places(value.filter_map(option => Place.from_name(option.value)))}
  />
}
