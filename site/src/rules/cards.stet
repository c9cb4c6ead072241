// The collection's cards, on which the collected frames of a stack stay together.
import ./library { Library }
import ./photos { Photo }

pub fn arrange(library: Library, collected: Set<Int>) -> List<List<Photo>> {
  // Every collected photo is on exactly one card, and no other photo is on any.
  claim every photo: Photo {
    result.sum(card => card.count_of(photo))
      == if collected.has(photo.id) { library.photos.count_of(photo) } else { 0 }
  }

  // A card has all the collected frames of one stack.
  claim every card in result {
    any occasion in library.occasions {
      any stack in occasion.stacks { card == stack.filter(photo => collected.has(photo.id)) }
    }
  }

  // Its earliest is on top, and the cards are in date order, with prints at the middle of their
  // range.
  claim every card in result {
    not card.is_empty() and every photo in card { card[0].taken.first <= photo.taken.first }
  }

  claim every i in 1..result.size {
    result[i - 1][0].taken.middle() <= result[i][0].taken.middle()
  }

  library.in_date_order(collected).map(photo => List.filled(1, photo))
}
