// The collection's cards, on which the collected frames of a stack stay together.
import ./grouping
import ./library { Library, Occasion }
import ./photos { Photo }

// A card has all the collected frames of one stack, and nothing else.
spec fn is_card_of(occasion: Occasion, collected: Set<Int>, card: [Photo]) -> Bool {
  any stack in occasion.stacks { card == stack.filter(photo => collected.has(photo.id)) }
}

spec fn has_earliest_on_top(card: [Photo]) -> Bool {
  not card.is_empty() and every photo in card { card[0].taken.first <= photo.taken.first }
}

pub fn arrange(library: Library, collected: Set<Int>) -> List<List<Photo>> {
  // Every collected photo is on exactly one card, and no other photo is on any.
  claim every photo: Photo {
    result.sum(card => card.count_of(photo))
      == if collected.has(photo.id) { library.photos.count_of(photo) } else { 0 }
  }

  claim every card in result {
    has_earliest_on_top(card)
      and any occasion in library.occasions { is_card_of(occasion, collected, card) }
  }

  // The cards are in date order, with prints at the middle of their range.
  claim every i in 1..result.size {
    result[i - 1][0].taken.middle() <= result[i][0].taken.middle()
  }

  var cards = List<List<Photo>>()
  for i, occasion in library.occasions {
    invariant every photo: Photo {
      cards.sum(card => card.count_of(photo))
        == if collected.has(photo.id) {
          library.occasions[..i].sum(it => it.photos.count_of(photo))
        } else {
          0
        }
    }

    cards.append(cards_of(occasion, collected))
  }

  cards.sorted_by(card => (card[0].taken.middle(), card[0].id))
}

fn cards_of(occasion: Occasion, collected: Set<Int>) -> List<List<Photo>> {
  claim every photo: Photo {
    result.sum(card => card.count_of(photo))
      == if collected.has(photo.id) { occasion.photos.count_of(photo) } else { 0 }
  }

  claim every card in result {
    is_card_of(occasion, collected, card) and has_earliest_on_top(card)
  }

  var cards = List<List<Photo>>()
  for i, stack in occasion.stacks {
    invariant every photo: Photo {
      cards.sum(card => card.count_of(photo))
        == if collected.has(photo.id) {
          occasion.stacks[..i].flat_map(it => it).count_of(photo)
        } else {
          0
        }
    }

    proof grouping.stack_is_in_time_order(stack)
    card = stack.filter(photo => collected.has(photo.id))
    if not card.is_empty() { cards.push(card) }
  }

  cards
}
