// Turns the names in a plan into positions in its lists.

pub type Name = Text
  where not it.is_blank() and not it.char_list().any(c => c.is_unsafe_to_print()),
    "can't be blank or have control characters"

pub type NameError = unknown(Text) | repeated(Text)

pub spec fn has_no_repeats<T: Exact>(items: [T]) -> Bool {
  every later in 0..items.size {
    every earlier in 0..later { items[earlier] != items[later] }
  }
}

// The names of a plan's joints, or of its members.
pub type Directory { pub readonly names: List<Text>, positions: Map<Text, Size> }
  claim every name, at in @positions { at < @names.size and @names[at] == name }
  claim every at, name in @names { @positions.get(name) == at }

pub fn Directory.new(names: [Text]) -> Directory {
  claim succeeds == has_no_repeats(names)
  claim if succeeds { result.names == names }

  var positions = Map<Text, Size>()
  for at, name in names {
    invariant every known, place in positions { place < at and names[place] == known }

    if positions.has(name) { fail NameError.repeated(name) }
    positions[name] = at
  }

  Directory { names: copy names, positions }
}

pub fn Directory.find(self, name: Str) -> Size {
  claim succeeds == @names.has(name)
  claim if succeeds { result < @names.size and @names[result] == name }

  @positions.get(name) else fail NameError.unknown(name)
}

// Returns the position of each name in a list that may not repeat one.
pub fn Directory.find_each_once(self, order: [Text]) -> List<Size> {
  claim succeeds == (has_no_repeats(order) and every name in order { @names.has(name) })
  claim if succeeds {
    result.size == order.size
      and has_no_repeats(result)
      and every step, at in result { at < @names.size and @names[at] == order[step] }
  }

  _ = Directory(order)  // This refuses a name that comes twice.
  var found = List<Size>()
  for name in order {
    invariant every done, at in found { at < @names.size and @names[at] == order[done] }

    found.push(@find(name))
  }

  found
}
