// Splits a list such as "power=80,speed=12" with glibc's getsubopt. suboptions.c answers the port.

// One item of the list.
pub type Suboption =
  // The position is in `names`. With no "=", there's no value.
  | known(position: Size, value: Text?)
  | unknown(Text)  // The whole item, with any "=" and value.

// getsubopt would stop at a zero byte, and silently drop the options after it.
pub data ZeroByte {}

pub port Suboptions {
  split(list: Str, names: [Text]) readonly -> List<Suboption> fails ZeroByte
    // Nothing is proved about C, so each of its answers is checked.
    guarded claim succeeds == not list.has(0)
    guarded claim if succeeds { is_faithful(result, list, names) }
}

// What's between the commas. A comma at the end begins no item.
pub spec fn items_of(list: [u8]) -> List<List<u8>> {
  parts = list.parts(',')
  if parts[parts.size - 1].is_empty() { parts[..parts.size - 1] } else { parts }
}

pub spec fn Suboption.stands_for(self, item: [u8], names: [Text]) -> Bool {
  match self {
    :known(position, value) =>
      position < names.size and names[position] == item.cut('=').0 and value == item.cut('=').1
    :unknown(text) => text == item and every name in names { name != item.cut('=').0 }
  }
}

fn is_faithful(found: [Suboption], list: Str, names: [Text]) -> Bool {
  claim result
    == (found.size == items_of(list).size
      and every i, item in items_of(list) { found[i].stands_for(item, names) })

  parts = list.split(',').list()
  if found.size != (if parts.last() == "" { parts.size - 1 } else { parts.size }) { return false }
  for i, suboption in found {
    (name, value) = parts[i].cut('=')
    is_same = match suboption {
      :known(position, given) => names.get(position) == name and given == value
      :unknown(text) => text == parts[i] and names.all(known => known != name)
    }

    if not is_same { return false }
  }

  true
}
