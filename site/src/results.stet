// What the memories leave of the library.
import ./album
import ./notes
import ./rules/search { Search }

pub live current = Search(album.library, notes.remembered)
pub live likely = album.library.photos.filter(photo => @current.keeps(photo))

pub live occasions = album.library.occasions.filter(occasion => {
  occasion.photos.any(photo => @current.keeps(photo))
})
