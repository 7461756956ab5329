// Sets of names, each under a key. Using one takes no longer as the others fill up.

pub type Groups { by_key: Map<Text, Set<Text>> = Map() }

pub fn Groups.new() -> Groups { Groups {} }

pub spec fn Groups.has(self, key: Text, name: Text) -> Bool {
  @by_key.get(key) is some(names) and names.has(name)
}

pub fn Groups.get(self, key: Str) -> Set<Text> {
  claim every name: Text { result.has(name) == @has(key, name) }

  names = @by_key.get(key) else return Set()

  // A plain copy would take all the room that the set needed when it was at its largest.
  var fitted = Set<Text>()
  fitted.reserve(names.size)
  fitted.add_all(names)
  fitted
}

pub fn Groups.add(edit self, key: Str, name: Str) {
  claim every any_key: Text, any_name: Text {
    @has(any_key, any_name)
      == ((old self).has(any_key, any_name) or (any_key == key and any_name == name))
  }

  @by_key.get_or_insert(key, Set()).add(name)
}

pub fn Groups.remove(edit self, key: Str, name: Str) {
  claim every any_key: Text, any_name: Text {
    @has(any_key, any_name)
      == ((old self).has(any_key, any_name) and not (any_key == key and any_name == name))
  }

  edit names = @by_key.get(key) else return
  names.swap_remove(name)
  if names.is_empty() { @by_key.swap_remove(key) }
}
