// Reads a list such as "power=80,speed=12". getsubopt only splits it, and leaves its caller to
// notice an unknown name, a repeat or a missing value.
import ./problems { Problem }
import ./suboptions { Suboption, Suboptions, ZeroByte, items_of }

// What follows "name=" in the list.
pub spec fn value_in(list: [u8], name: [u8]) -> [u8]? {
  item = try items_of(list).first_where(each => each.cut('=').0 == name)
  item.cut('=').1
}

// Whether every item is one of the names, with "=" and a value, and no name comes twice.
pub spec fn is_well_formed(list: [u8], names: [Text]) -> Bool {
  items = items_of(list)
  every at, item in items {
    item.cut('=').1 is not none
      and (any name in names { name == item.cut('=').0 })
      and every earlier in 0..at { items[earlier].cut('=').0 != item.cut('=').0 }
  }
}

// Returns the value of each name that the list mentions.
pub fn read(list: Str, names: [Text]) -> Map<Text, Text> {
  claim succeeds == (is_well_formed(list, names) and not list.has(0))
  claim if succeeds {
    every name: Text { result.get(name) == value_in(list, name) }
  }

  items = Suboptions.split(list, names) catch ZeroByte(_) {
    fail Problem { message: "the options have a zero byte in them" }
  }

  collect(items, names)
}

spec fn is_for(item: Suboption, name: Str, names: [Text]) -> Bool {
  item is :known(position, _) and names.get(position) == name
}

// Whether the item has a known name and a value, and no earlier item has that name.
spec fn is_sound(items: [Suboption], at: Int, names: [Text]) -> Bool {
  items.get(at) is some(:known(position, some(_)))
    and names.get(position) is some(name)
    and every earlier in 0..at { not is_for(items[earlier], name, names) }
}

fn collect(items: [Suboption], names: [Text]) -> Map<Text, Text> {
  claim succeeds == every at in 0..items.size { is_sound(items, at, names) }

  // No value that was written is lost, and none is made up.
  claim if succeeds {
    every item in items {
      item is :known(position, some(value)) and result.get(names[position]) == value
    }
  }

  claim if succeeds {
    every name, _ in result {
      any item in items { is_for(item, name, names) }
    }
  }

  var values = Map<Text, Text>()
  for at, item in items {
    prove is_sound(items, at, names)
      == (item is :known(position, some(_))
        and names.get(position) is some(name)
        and not values.has(name))
    match item {
      :unknown(text) => fail unknown_option(text, names)
      :known(position, written) => {
        name = names[position]
        if values.has(name) { fail Problem { message: "{name} is given more than once" } }
        value = written else fail Problem { message: "{name} needs \"=\" and a value" }
        values[name] = value
      }
    }
  }

  values
}

fn unknown_option(item: Str, names: [Text]) -> Problem {
  (name, _) = item.cut('=')
  Problem { message: "unknown option \"{name}\" (the options are {names.join(", ")})" }
}

pub fn misplaced() -> Problem {
  Problem { message: "the options have to come last, with commas and no spaces between them" }
}
