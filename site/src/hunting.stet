// The hunt that's under way, if any, as it's saved in the browser.
import json { Json }
import storage
import ./album
import ./family/story
import ./notes
import ./rules/hunts { Guess, Hunt }
import ./rules/photos { Photo }

data Saved { hunt: Hunt? }
Saved is Json

live store = storage.slot("hunt", Saved { hunt: fathers_hunt() })

pub live current = @store.value.hunt

// A later hunt can be for the same photo, by other clues.
pub live is_on_first = @current is some(hunt) and Hunt { ..hunt, is_found: false } == fathers_hunt()

fn fathers_hunt() -> Hunt {
  Hunt {
    photo: album.occasion_on(story.snowman_day).cover().id,
    clues: [
      :seasons([:winter]),
      :landmark(album.occasion_on(story.moving_day).id(), :after),
      :landmark(album.occasion_on(story.dog_day).id(), :before),
    ],
  }
}

// A photo with a thing is one that can be told from the others through a blur.
pub fn begin_another() {
  choices = album.library.photos.filter(photo => photo.thing != :snapshot and not photo.is_print())
  landmarks = notes.landmarks.map(((occasion, _)) => occasion.id())
  hunt = Hunt.for_photo(choices[Random.below(choices.size)], landmarks, album.library)
  @store.set(Saved { hunt })
}

pub fn return_to_first() { @store.set(Saved { hunt: fathers_hunt() }) }

pub fn put_away() { @store.set(Saved { hunt: none }) }

pub fn guess(hunt: Hunt, photo: Photo) -> Guess {
  answer = hunt.judge(photo, album.library)
  if answer == :right { @store.set(Saved { hunt: Hunt { ..hunt, is_found: true } }) }
  answer
}
