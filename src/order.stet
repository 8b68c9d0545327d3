// Reads a plan's order, in which members are removed, and props are installed and removed.
import json { Json }
import ./names { Directory, Name, has_no_repeats }
import ./refusal { Refusal }

// An entry as the engineer writes it, which is "west", ["west", "east"] or {"install": "P1"}.
pub type Entry = remove(Name) | remove_together(Names) | install(Installation)
pub type Names = List<Name> where it.size > 0, "must name at least one member or prop"
pub data Installation { install: Name }

pub Entry is Json { tag = :untagged }

// The names that an entry removes. From here on, a list of one is no different from a name alone.
fn Entry.removed(self) -> List<Text> {
  claim match self {
    :remove(name) => result.size == 1 and result[0] == name
    :remove_together(names) => result.size == names.size
      and every at, name in names { result[at] == name }
    :install(_) => result.is_empty()
  }

  match self {
    :remove(name) => [name]
    :remove_together(names) => names.map(name => Text(name))
    :install(_) => []
  }
}

// What a step does, and to which of the plan's members.
pub type Action = remove(List<Size>) | install(Size)

// The members that a step takes out, in the order that it lists them.
pub fn Action.removed(self) -> [Size] {
  match self {
    :remove(listed) => listed
    :install(_) => []
  }
}

// Whether any of these steps takes a member out.
pub spec fn takes_out(actions: [Action], at: Size) -> Bool {
  any action in actions { action is :remove(listed) and listed.has(at) }
}

// Here and below, `names` has the frame's own members, and then the props from `first_prop` on.
spec fn is_prop(name: Text, names: [Text], first_prop: Int) -> Bool {
  any at, known in names { known == name and at >= first_prop }
}

spec fn installs(entries: [Entry], name: Text) -> Bool {
  any entry in entries { entry is :install(prop) and prop.install == name }
}

spec fn removes(entries: [Entry], name: Text) -> Bool {
  any entry in entries { entry.removed().has(name) }
}

// Whether an order removes nothing twice, alone or in lists, and installs nothing twice.
spec fn does_nothing_twice(entries: [Entry]) -> Bool {
  every step, entry in entries {
    has_no_repeats(entry.removed())
      and (every name in entry.removed() { not removes(entries[..step], name) })
      and if entry is :install(prop) { not installs(entries[..step], prop.install) }
  }
}

// Whether an order names only known members, does nothing twice, installs only props, and removes
// a prop only after installing it.
pub spec fn is_acceptable(entries: [Entry], names: [Text], first_prop: Int) -> Bool {
  does_nothing_twice(entries) and every step, entry in entries {
    (every name in entry.removed() {
      names.has(name) and (not is_prop(name, names, first_prop) or installs(entries[..step], name))
    }) and if entry is :install(prop) { is_prop(prop.install, names, first_prop) }
  }
}

// Whether `listed` has the position of each of the `written` names, in the same order.
spec fn are_positions(listed: [Size], written: [Text], names: [Text]) -> Bool {
  listed.size == written.size
    and every place, at in listed { at < names.size and names[at] == written[place] }
}

pub spec fn Action.is_as_written(self, entry: Entry, names: [Text]) -> Bool {
  match self {
    :remove(listed) => entry is not :install(_) and are_positions(listed, entry.removed(), names)
    :install(at) => at < names.size and entry is :install(prop) and names[at] == prop.install
  }
}

// Whether a step may follow the `earlier` ones: nothing goes in or comes out twice, only props are
// installed, and each of those before it's removed.
pub spec fn Action.can_follow(self, earlier: [Action], first_prop: Int) -> Bool {
  match self {
    :remove(listed) => listed.size > 0 and has_no_repeats(listed) and every at in listed {
      not takes_out(earlier, at) and (at < first_prop or earlier.has(:install(at)))
    }
    :install(at) => at >= first_prop and not earlier.has(:install(at))
  }
}

pub spec fn is_in_sequence(actions: [Action], first_prop: Int) -> Bool {
  every step, action in actions { action.can_follow(actions[..step], first_prop) }
}

pub fn resolve(entries: [Entry], members: Directory, first_prop: Size) -> List<Action> {
  require first_prop <= members.names.size
  claim succeeds == is_acceptable(entries, members.names, first_prop)
  claim succeeds or fails :invalid(_)
  claim if succeeds {
    result.size == entries.size
      and (every step, action in result { action.is_as_written(entries[step], members.names) })
      and is_in_sequence(result, first_prop)
  }

  refuse_repeats(entries, members.names[first_prop..])
  var actions = List<Action>(), installed = Set<Size>()
  for step, entry in entries {
    invariant actions.size == step
    invariant every done, action in actions { action.is_as_written(entries[done], members.names) }
    invariant every at in installed { actions.has(:install(at)) }
    invariant every action in actions {
      if action is :install(at) { installed.has(at) }
    }

    invariant is_in_sequence(actions, first_prop)

    match entry {
      :remove(_) | :remove_together(_) => {
        actions.push(:remove(find_removable(entry.removed(), members, first_prop, installed)))
      }
      :install(Installation { install: name }) => {
        at = members.find(name) catch _ { fail bad_order("there is no prop named \"{name}\"") }
        if at < first_prop {
          fail bad_order("member \"{name}\" is installed, but is not a prop")
        }

        installed.add(at)
        actions.push(:install(at))
      }
    }
  }

  actions
}

fn find_removable(
  written: [Text],
  members: Directory,
  first_prop: Size,
  installed: Set<Size>,
) -> List<Size> {
  claim succeeds == every name in written {
    any at, known in members.names { known == name and (at < first_prop or installed.has(at)) }
  }

  claim if succeeds {
    are_positions(result, written, members.names)
      and every at in result { at < first_prop or installed.has(at) }
  }

  var listed = List<Size>()
  for name in written {
    at = members.find(name) catch _ { fail bad_order("there is no member named \"{name}\"") }
    if at >= first_prop and not installed.has(at) {
      fail bad_order("prop \"{name}\" is removed before it is installed")
    }

    listed.push(at)
  }

  listed
}

fn refuse_repeats(entries: [Entry], props: [Text]) {
  claim succeeds == does_nothing_twice(entries)
  claim succeeds or fails :invalid(_)

  var removed = Set<Text>(), installed = Set<Text>()
  for step, entry in entries {
    invariant does_nothing_twice(entries[..step])
    invariant every name: Text { removed.has(name) == removes(entries[..step], name) }
    invariant every name: Text { installed.has(name) == installs(entries[..step], name) }

    add_removed(edit removed, entry.removed(), props)
    if entry is :install(Installation { install: name }) {
      if installed.has(name) { fail bad_order("\"{name}\" is installed more than once") }
      installed.add(name)
    }
  }
}

fn add_removed(edit removed: Set<Text>, written: [Text], props: [Text]) {
  claim succeeds
    == (has_no_repeats(written) and every name in written { not (old removed).has(name) })
  claim succeeds or fails :invalid(_)
  claim if succeeds {
    every name: Text {
      removed.has(name) == ((old removed).has(name) or written.has(name))
    }
  }

  for done, name in written {
    invariant every known: Text {
      removed.has(known) == ((old removed).has(known) or written[..done].has(known))
    }

    if removed.has(name) { fail bad_order(repeat_fault(name, props)) }
    removed.add(name)
  }
}

fn repeat_fault(name: Text, props: [Text]) -> Text {
  if props.has(name) { return "prop \"{name}\" is removed more than once" }
  "member \"{name}\" is named more than once"
}

fn bad_order(fault: Str) -> Refusal { :invalid("order: {fault}") }
