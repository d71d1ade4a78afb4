// Adding, renaming and removing a part, in every variant.
part of family

pub fn Family.add_part(edit self, name: Name, part: Part) {
  require not @parts.has(name), not has_lock(part)

  @parts[name] = part
}

pub fn Family.classify_part(edit self, name: Name, role: Role, group: Group) {
  require @parts.has(name)

  @parts[name].role = role
  @parts[name].group = group
}

pub fn Family.rename_part(edit self, from: Name, to: Name) {
  require from == to or not @parts.has(to)

  var shared = @shared()
  edits.rename_part(edit shared, from, to)
  @parts = shared.parts
  @variants = @variants.map(variant => variant.with_part_renamed(from, to))
}

pub fn Family.remove_part(edit self, name: Name) {
  @parts.retain((other, _) => other != name)
  @variants = @variants.map(variant => variant.without_part(name))
  prove every other: Name {
    @parts.has(other) == (other != name and (old @parts).has(other))
  }

  prove every at in 0..@variants.size { @variants[at].is_within(@parts) }
}

// The other parts that sit on this one, or derive from it by a shared formula or any variant's own.
pub fn Family.dependents(self, name: Name) -> List<Name> {
  found = (@themes() + [@shared()]).flat_map(theme => edits.dependents(theme, name))
  @parts.keys().filter(other => found.has(other))
}
