// The lab's network, and the JSON file that describes it.
//
// A place is a station or a router. Places and links are known by number: the stations come first,
// so a station's number is also its position in `allowances`.
import json { Json }
import unicode

pub type Allowance = Int where it >= 0
pub type MaxHops = Int where it >= 1

pub type Name = Text where is_printable(it), "can't be blank or have control characters"

fn is_printable(name: Str) -> Bool {
  chars = name.char_list()
  chars.any(char => not char.is_space() and not unicode.is_default_ignorable(char))
    and not chars.any(char => char.is_unsafe_to_print())
}

// Two names are the same if they have the same key. An invisible character can keep an accent from
// joining its letter, so those are dropped first. (`unicode.name_key` keeps them, and ignores
// case.)
fn key_of(name: Str) -> Text {
  visible = name.char_list().filter(char => not unicode.is_default_ignorable(char))
  unicode.nfc(Text.from_chars(visible))
}

data NetworkFile is Json {
  max_hops: MaxHops,
  stations: List<StationEntry>,
  routers: List<Name> = [],
  links: List<LinkEntry>,
}

data StationEntry { name: Name, allowance: Allowance }
data LinkEntry { name: Name, from: Name, to: Name }

// A link carries probes both ways, so the order of its ends means nothing.
pub data Link { name: Text, from: Size, to: Size }

pub data Network {
  max_hops: MaxHops,
  places: List<Text>,
  allowances: List<Allowance>,
  links: List<Link>,
}

pub type Mistake =
  | repeated_place(Text)
  | repeated_link(Text)
  | unknown_place(link: Text, place: Text)
  | same_ends(Text)

pub Mistake is Shown {
  fn text(self) -> LogLine {
    match self {
      :repeated_place(name) => "more than one station or router is named {name}"
      :repeated_link(name) => "more than one link is named {name}"
      :unknown_place(link, place) =>
        "link {link} ends at {place}, which isn't a station or a router"
      :same_ends(link) => "link {link} has the same place at both ends"
    }
  }
}

pub fn Network.parse(source: [u8]) -> Network {
  // A file is refused only if it isn't JSON of the right shape, or its names don't fit together.
  claim succeeds == (last json.decode_strict<NetworkFile> returned file and file.is_valid())
  claim if succeeds {
    result == Network.from_file(json.decode_strict<NetworkFile>(source))
  }

  Network.from_file(json.decode_strict<NetworkFile>(source))
}

pub spec fn is_named(names: [Text], number: Int, name: Str) -> Bool {
  names.get(number) is some(declared) and key_of(declared) == key_of(name)
}

spec fn Link.matches(self, entry: LinkEntry, places: [Text]) -> Bool {
  @name == entry.name and is_named(places, @from, entry.from) and is_named(places, @to, entry.to)
}

// No name is repeated, and each link joins two different places that the file has.
spec fn NetworkFile.is_valid(self) -> Bool {
  places = @stations.map(station => station.name) + @routers
  places.all_distinct(name => key_of(name))
    and @links.all_distinct(link => key_of(link.name))
    and every link in @links {
      (any place in places { key_of(place) == key_of(link.from) })
        and (any place in places { key_of(place) == key_of(link.to) })
        and key_of(link.from) != key_of(link.to)
    }
}

fn Network.from_file(file: NetworkFile) -> Network {
  claim succeeds == file.is_valid()

  // The allowances and the links that the other claims speak of are the file's.
  claim if succeeds {
    result.max_hops == file.max_hops
      and result.places == file.stations.map(station => station.name) + file.routers
      and result.allowances == file.stations.map(station => station.allowance)
      and result.links.size == file.links.size
      and every at, link in result.links { link.matches(file.links[at], result.places) }
  }

  // A name in the report means just one place, or one link.
  claim if succeeds {
    result.places.all_distinct(name => key_of(name))
      and result.links.all_distinct(link => key_of(link.name))
  }

  places = file.stations.map(station => station.name) + file.routers
  var numbers = Map<Text, Size>()
  for at, place in places {
    invariant places[..at].all_distinct(name => key_of(name))
    invariant every done in 0..at { numbers.get(key_of(places[done])) == done }
    invariant every key, number in numbers { number < at and key_of(places[number]) == key }

    key = key_of(place)
    if numbers.has(key) { fail Mistake.repeated_place(place) }
    numbers.put(key, at)
  }

  var links = List<Link>(), link_keys = Set<Text>()
  for at, link in file.links {
    invariant links.size == at and links.all_distinct(done => key_of(done.name))
    invariant every key in link_keys {
      any index in 0..at { key_of(file.links[index].name) == key }
    }

    invariant every index, done in links {
      done.matches(file.links[index], places)
        and link_keys.has(key_of(done.name))
        and done.from != done.to
    }

    if not link_keys.add(key_of(link.name)) { fail Mistake.repeated_link(link.name) }

    from = numbers.get(key_of(link.from)) else fail Mistake.unknown_place(link.name, link.from)
    to = numbers.get(key_of(link.to)) else fail Mistake.unknown_place(link.name, link.to)
    if from == to { fail Mistake.same_ends(link.name) }
    links.push(Link { name: link.name, from, to })
  }

  allowances = file.stations.map(station => station.allowance)
  Network { max_hops: file.max_hops, places, allowances, links }
}

// Finds a name's position in a list, however the name is spelled.
pub type NameIndex { pub readonly names: List<Text>, numbers: Map<Text, Size> }
  claim every key, number in @numbers { number < @names.size and key_of(@names[number]) == key }
  claim every name in @names { @numbers.has(key_of(name)) }

pub fn NameIndex.new(names: [Text]) -> NameIndex {
  claim result.names == names

  var numbers = Map<Text, Size>()
  for at, name in names { numbers.put(key_of(name), at) }
  NameIndex { names, numbers }
}

pub fn NameIndex.find(self, name: Str) -> Size? {
  claim if result is some(number) { is_named(@names, number, name) }
  claim if result is none {
    every number in 0..@names.size { not is_named(@names, number, name) }
  }

  @numbers.get(key_of(name))
}
