// Reads a plan's order, in which members are removed, and props are installed and removed.
import json { Json }
import ./names { Directory, Name, has_no_repeats }

// An entry as the engineer writes it, which is "west" or {"install": "P1"}.
pub type Entry = remove(Name) | install(Installation)
pub data Installation { install: Name }

pub Entry is Json { tag = :untagged }

// What a step does, and to which of the plan's members.
pub type Action = remove(List<Size>) | install(Size)

pub data OrderError { message: Text }

// The members that a step takes out, in the order that it lists them.
pub fn Action.removed(self) -> [Size] {
  match self {
    :remove(listed) => listed
    :install(_) => []
  }
}

// Whether any of these steps takes a member out.
pub spec fn takes_out(actions: [Action], at: Size) -> Bool {
  any action in actions { action is :remove(listed) and listed.has(at) }
}

// Here and below, `names` has the frame's own members, and then the props from `first_prop` on.
spec fn is_prop(name: Text, names: [Text], first_prop: Int) -> Bool {
  any at, known in names { known == name and at >= first_prop }
}

spec fn installs(entries: [Entry], name: Text) -> Bool {
  any entry in entries { entry is :install(prop) and prop.install == name }
}

// Whether an order names only known members, does nothing twice, installs only props, and removes
// a prop only after installing it.
pub spec fn is_acceptable(entries: [Entry], names: [Text], first_prop: Int) -> Bool {
  has_no_repeats(entries) and every step, entry in entries {
    match entry {
      :remove(name) => names.has(name)
        and (not is_prop(name, names, first_prop) or installs(entries[..step], name))
      :install(prop) => is_prop(prop.install, names, first_prop)
    }
  }
}

pub spec fn Action.is_as_written(self, entry: Entry, names: [Text]) -> Bool {
  match self {
    :remove(listed) =>
      listed is [at] and at < names.size and entry is :remove(name) and names[at] == name
    :install(at) => at < names.size and entry is :install(prop) and names[at] == prop.install
  }
}

// Whether a step may follow the `earlier` ones: nothing goes in or comes out twice, only props are
// installed, and each of those before it's removed.
pub spec fn Action.can_follow(self, earlier: [Action], first_prop: Int) -> Bool {
  match self {
    :remove(listed) => listed.size > 0 and has_no_repeats(listed) and every at in listed {
      not takes_out(earlier, at) and (at < first_prop or earlier.has(:install(at)))
    }
    :install(at) => at >= first_prop and not earlier.has(:install(at))
  }
}

pub spec fn is_in_sequence(actions: [Action], first_prop: Int) -> Bool {
  every step, action in actions { action.can_follow(actions[..step], first_prop) }
}

pub fn resolve(entries: [Entry], members: Directory, first_prop: Size) -> List<Action> {
  require first_prop <= members.names.size
  claim succeeds == is_acceptable(entries, members.names, first_prop)
  claim if succeeds {
    result.size == entries.size
      and (every step, action in result { action.is_as_written(entries[step], members.names) })
      and is_in_sequence(result, first_prop)
  }

  refuse_repeats(entries, members.names[first_prop..])
  var actions = List<Action>(), installed = Set<Size>()
  for step, entry in entries {
    invariant actions.size == step
    invariant every done, action in actions { action.is_as_written(entries[done], members.names) }
    invariant every at in installed { actions.has(:install(at)) }
    invariant every action in actions {
      if action is :install(at) { installed.has(at) }
    }

    invariant is_in_sequence(actions, first_prop)

    match entry {
      :remove(name) => {
        at = members.find(name) catch _ { fail refusal("there is no member named \"{name}\"") }
        if at >= first_prop and not installed.has(at) {
          fail refusal("prop \"{name}\" is removed before it is installed")
        }

        actions.push(:remove([at]))
      }
      :install(Installation { install: name }) => {
        at = members.find(name) catch _ { fail refusal("there is no prop named \"{name}\"") }
        if at < first_prop {
          fail refusal("member \"{name}\" is installed, but is not a prop")
        }

        installed.add(at)
        actions.push(:install(at))
      }
    }
  }

  actions
}

fn refuse_repeats(entries: [Entry], props: [Text]) {
  claim succeeds == has_no_repeats(entries)

  var seen = Set<Entry>()
  for step, entry in entries {
    invariant every known in seen { entries[..step].has(known) }

    if seen.has(entry) { fail refusal(repeat_fault(entry, props)) }
    seen.add(entry)
  }
}

fn repeat_fault(entry: Entry, props: [Text]) -> Text {
  match entry {
    :remove(name) if props.has(name) => "prop \"{name}\" is removed more than once"
    :remove(name) => "member \"{name}\" is named more than once"
    :install(prop) => "\"{prop.install}\" is installed more than once"
  }
}

fn refusal(fault: Str) -> OrderError { OrderError { message: "order: {fault}" } }
