// What the memories leave of the library.
import ./album
import ./notes
import ./rules/clash
import ./rules/memories { Memory }
import ./rules/search { Search }

pub live current = Search(album.library, notes.remembered)
pub live likely = @current.photos_in(album.library)
pub live occasions = @current.occasions_in(album.library)
pub live clashes = clash.find_all(album.library, notes.remembered)

pub fn count_for(memories: [Memory]) -> Int {
  trial = Search(album.library, memories)
  album.library.photos.count(photo => trial.keeps(photo))
}
