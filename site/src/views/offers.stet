// A question's choices as buttons, each with the number of photos that it would leave.
import icons { Icon }
import ../notes
import ../rules/choices { Choice }
import ../rules/picture_questions { Offer, PictureQuestion }
import ../scene/emblem { Emblem }

pub view Offers(question: PictureQuestion, offers: [Offer], on.choose: Choice) {
  <div class="offers offers-{question.name}" role="group" aria-label={question.title}>
    for offer in offers {
      photos = offer.count.with_noun("photo", "photos")
      <button
        class="plain offer"
        class.leaves-none={offer.count == 0}
        aria-label={label(offer.choice)}
        aria-description={photos}
        aria-pressed={offer.choice.is_chosen(notes.remembered)}
        on.click={on.choose(offer.choice)}
      >
        match offer.choice {
          :thing(thing) => <Emblem thing={thing}/><span class="name">{thing.label}</span>
          :headcount(headcount) => <span class="name">
            <Icon name={if headcount == :one { icons.user } else { icons.users }}/>{headcount.label}
          </span>
          :setting(setting) => <span class="name">
            <Icon name={if setting == :indoors { icons.sofa } else { icons.trees }}/>{setting.name}
          </span>
          :season(_) | :day_part(_) => <span class="name">{label(offer.choice)}</span>
        }
        <small>{photos}</small>
      </button>
    }
  </div>
}

fn label(choice: Choice) -> Text {
  match choice {
    :season(season) => season.label
    :day_part(part) => part.label
    :thing(thing) => thing.label
    :headcount(headcount) => "{headcount.label} in it"
    :setting(setting) => setting.name
  }
}
