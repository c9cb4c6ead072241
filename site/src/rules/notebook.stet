// Everything that the searcher has written down. It's kept apart from the library, and refers to
// photos and occasions only by their ids.
import json { Json }
import unicode
import ./memories { Memory, Topic }

pub const longest_name = 40

pub table NameProblem | message: Str {
  blank               | "Give it a name, such as “the move”."
  too_long            | "Keep the name to {longest_name} characters."
  taken               | "Another landmark already has that name."
}

// Each change is to one of the three parts, and claims to leave the other two alone.
pub type Notebook {
  pub readonly memories: List<Memory> = [],
  // The name of each occasion that has been given one.
  pub readonly landmarks: Map<Int, Text> = Map(),
  pub readonly collection: Set<Int> = Set(),
}
  // There's one memory for each topic, so nothing is both before and after the same occasion.
  // allow(slow-guard): memories are added by hand, so there are only a few.
  claim every later in 0..@memories.size {
    every earlier in 0..later { @memories[earlier].topic() != @memories[later].topic() }
  }

pub Notebook is Json

pub fn Notebook.new() -> Notebook { Notebook {} }

pub fn Notebook.memory_of(self, topic: Topic) -> Memory? {
  claim (result is none) == (every memory in @memories { memory.topic() != topic })
  claim if result is some(found) { @memories.has(found) and found.topic() == topic }

  @memories.first_where(memory => memory.topic() == topic)
}

// A new memory takes the place of any other on its topic.
pub fn Notebook.remember(edit self, memory: Memory) {
  claim @memories.has(memory)
  claim every other in old @memories { other.topic() == memory.topic() or @memories.has(other) }
  claim every other in @memories { other == memory or (old @memories).has(other) }
  claim identical(@landmarks, old @landmarks) and identical(@collection, old @collection)

  if @memories.find_where(other => other.topic() == memory.topic()) is some(position) {
    @memories[position] = memory
  } else {
    @memories.push(memory)
  }
}

pub fn Notebook.forget(edit self, topic: Topic) {
  claim @memories == (old @memories).filter(memory => memory.topic() != topic)
  claim identical(@landmarks, old @landmarks) and identical(@collection, old @collection)

  @memories.retain(memory => memory.topic() != topic)
}

pub fn Notebook.forget_all(edit self) {
  claim @memories.is_empty()
  claim identical(@landmarks, old @landmarks) and identical(@collection, old @collection)

  @memories.clear()
}

// Undoes a fresh start, which had set aside the memories in `earlier`. Of the clues that it put
// in, only those that haven't been touched since are taken away.
pub fn Notebook.bring_back(edit self, earlier: Notebook, untouched_clues: [Memory]) {
  // Nothing that has been said since is lost.
  claim every memory in old @memories { untouched_clues.has(memory) or @memories.has(memory) }

  // An earlier memory comes back, unless there has been a second thought about it.
  claim every memory in earlier.memories {
    @memories.has(memory) or any newer in old @memories {
      not untouched_clues.has(newer) and newer.topic() == memory.topic()
    }
  }

  claim every memory in @memories {
    earlier.memories.has(memory)
      or ((old @memories).has(memory) and not untouched_clues.has(memory))
  }

  claim identical(@landmarks, old @landmarks) and identical(@collection, old @collection)

  @memories.retain(memory => not untouched_clues.has(memory))
  for memory in earlier.memories {
    if @memory_of(memory.topic()) is none { @memories.push(memory) }
  }
}

pub fn Notebook.name(edit self, occasion: Int, typed: Str) fails NameProblem {
  claim if fails { identical(self, old self) }
  claim if succeeds { @landmarks.get(occasion) == unicode.trim(typed) }
  claim every id: Int {
    id == occasion or @landmarks.get(id) == (old @landmarks).get(id)
  }

  claim identical(@memories, old @memories) and identical(@collection, old @collection)

  name = unicode.trim(typed)
  key = name_key(name)
  if key.is_empty() { fail NameProblem.blank }
  if @landmarks.any((id, other) => id != occasion and name_key(other) == key) {
    fail NameProblem.taken
  }

  if name.char_count() > longest_name { fail NameProblem.too_long }
  @landmarks[occasion] = name
}

// Names that differ only in case, repeated spaces or invisible characters have the same key.
fn name_key(name: Str) -> Text {
  visible = unicode.split_where(name, unicode.is_default_ignorable).join("")
  unicode.name_key(unicode.words(visible).join(" "))
}

pub fn Notebook.unname(edit self, occasion: Int) {
  claim not @landmarks.has(occasion)
  claim every id: Int {
    id == occasion or @landmarks.get(id) == (old @landmarks).get(id)
  }

  claim identical(@memories, old @memories) and identical(@collection, old @collection)

  @landmarks.retain((id, _) => id != occasion)
}

pub fn Notebook.collect(edit self, photos: [Int]) {
  claim identical(@memories, old @memories) and identical(@landmarks, old @landmarks)
  claim every id: Int {
    @collection.has(id) == (old @collection.has(id) or photos.has(id))
  }

  for id in photos { @collection.add(id) }
}

pub fn Notebook.put_back(edit self, photos: [Int]) {
  claim identical(@memories, old @memories) and identical(@landmarks, old @landmarks)
  claim every id: Int {
    @collection.has(id) == (old @collection.has(id) and not photos.has(id))
  }

  for id in photos { @collection.swap_remove(id) }
}
