// Compares a Family with a plain model, after random edits. The model keeps a whole theme for each
// variant, as the artist did with separate files, and makes a shared change in each of them.
import colors { Color }
import json
import random { Rng }
import ./address { Address, Name }
import ./edits
import ./export { Format }
import ./family { Family }
import ./formula { Formula }
import ./generated { any_theme }
import ./helpers { read_joint_export }
import ./joint_export
import ./painting { Painting }
import ./plain
import ./plan
import ./review { Review }
import ./search
import ./theme { Group, Part, Role, Theme }

data Separate { name: Name, theme: Theme, owned: Set<Address> = Set() }

// Only the formulas of `shared` are read.
data Model { shared: Theme, all: List<Separate> }

fn written(theme: Theme, cell: Address) -> Formula? {
  theme.parts[cell.part].cell(cell.state).formula
}

fn Model.share(edit self, change: fn(edit Theme)) {
  change(edit @shared)
  for edit one in @all { change(edit one.theme) }
}

fn Model.write(edit self, position: Size, cell: Address, formula: Formula?) {
  if @all[position].owned.has(cell) { return @all[position].theme.set_formula(cell, formula) }
  @shared.set_formula(cell, formula)
  for edit one in @all {
    if not one.owned.has(cell) { one.theme.set_formula(cell, formula) }
  }
}

fn Model.add(edit self, name: Name, source: Theme) {
  owned = plain.cells(source).filter(
    cell => (source.parts[cell.part].role == :palette and written(source, cell) is not none)
      or written(source, cell) != written(@shared, cell)
  )
  @all.push(Separate { name, theme: source, owned: Set.of(owned) })
}

fn Model.rename_part(edit self, from: Name, to: Name) {
  @share(it => edits.rename_part(edit it, from, to))
  for edit one in @all {
    var owned = Set<Address>()
    for cell in one.owned {
      owned.add(if cell.part == from { Address { ..cell, part: to } } else { cell })
    }

    one.owned = owned
  }
}

// With one variant left, its formulas are the shared ones.
fn Model.settle(edit self) {
  if @all.size > 1 { return }
  @shared = @all[0].theme
  @all[0].owned = Set()
}

type Kind =
  | write
  | own
  | own_loop
  | disown
  | lock
  | targets
  | surface
  | role
  | rename_part
  | toggle_part
  | repair
  | partial_repair
  | add_copy
  | add_other
  | rename
  | remove

// Makes one random edit in both.
fn take_step(edit family: Family, edit model: Model, edit rng: Rng) {
  position = rng.below(model.all.size)
  shown = copy model.all[position].theme
  cells = plain.cells(shown)
  cell = cells[rng.below(cells.size)]
  other = any_theme(u64(rng.below(1_000_000)))
  donor = copy other.parts.value_at(0).cell(cell.state)
  fresh = Name("n{rng.below(1_000_000_000)}")
  match Kind.all[rng.below(Kind.all.size)] {
    :write => {
      family.set_formula(position, cell, donor.formula)
      model.write(position, cell, donor.formula)
    }
    :own => for chosen in cells.filter(it => it.part == cell.part) {
      family.set_own(position, chosen, true)
      model.all[position].owned.add(chosen)
    }
    :own_loop => {
      family.set_own(position, cell, true)
      model.all[position].owned.add(cell)
      model.settle()
      family.set_formula(position, cell, :cell(cell))
      model.write(position, cell, :cell(cell))
    }
    :disown => {
      family.set_own(position, cell, false)
      model.all[position].owned.swap_remove(cell)
      model.all[position].theme.set_formula(cell, written(model.shared, cell))
    }
    :lock => {
      is_locked = not plain.is_locked(shown, cell)
      family.set_locked(position, cell, is_locked)
      model.all[position].theme.parts[cell.part].cell(cell.state).is_locked = is_locked
    }
    :targets => {
      family.set_targets(position, other.targets)
      model.all[position].theme.targets = other.targets
    }
    :surface => {
      family.set_surface(cell, donor.surface)
      model.share(it => it.parts[cell.part].cell(cell.state).surface = copy donor.surface)
    }
    :role => {
      (role, group) = (Role.all[rng.below(5)], Group.all[rng.below(8)])
      family.classify_part(cell.part, role, group)
      model.share(it => it.parts[cell.part] = Part { ..it.parts[cell.part], role, group })
    }
    :rename_part => {
      family.rename_part(cell.part, fresh)
      model.rename_part(cell.part, fresh)
    }

    // A part that comes back must have nothing of the one that went.
    :toggle_part => {
      family.remove_part(cell.part)
      model.share(it => it.parts.retain((name, _) => name != cell.part))
      for edit one in model.all { one.owned.retain(it => it.part != cell.part) }
      if shown.parts.size == 1 or rng.below(2) == 0 {
        family.add_part(cell.part, Part { group: :other, role: :text })
        model.share(it => it.parts[cell.part] = Part { group: :other, role: :text })
      }
    }
    :repair => if search.repair_all(Painting(shown)) is some(repair) {
      expect family.apply(position, repair)
      model.all[position].theme = repair.draft.after.theme
      for change in repair.draft.changes { model.all[position].owned.add(change.cell) }
    }
    :partial_repair => if search.repair_all(Painting(shown)) is some(offer) {
      left_out = offer.draft.changes[rng.below(offer.draft.changes.size)].cell
      :ready(repair) = plan.without(offer, Set.of([left_out])) else return
      expect family.apply(position, repair)
      model.all[position].theme = plain.with_formulas(shown, offer.draft.after.theme, [left_out])
      for change in offer.draft.changes {
        if change.cell != left_out { model.all[position].owned.add(change.cell) }
      }
    }
    :add_copy => if model.all.size < 4 {
      family.add_variant(fresh, family.theme(position))
      model.add(fresh, shown)
    }
    :add_other => if model.all.size < 4 {
      family.add_variant(fresh, restyled(shown, other))
      model.add(fresh, restyled(shown, other))
    }
    :rename => {
      family.rename_variant(position, fresh)
      model.all[position].name = fresh
    }
    :remove => if model.all.size > 1 {
      family.remove_variant(position)
      _ = model.all.remove(position)
    }
  }

  model.settle()
}

// The theme with the other's targets, and its formulas and locks wherever it has the same part.
fn restyled(take theme: Theme, other: Theme) -> Theme {
  theme.targets = other.targets
  for cell in plain.cells(other) {
    if not theme.parts.has(cell.part) { continue }
    theme.set_formula(cell, written(other, cell))
    theme.parts[cell.part].cell(cell.state).is_locked = plain.is_locked(other, cell)
  }

  theme
}

fn after_steps(seed: u64, check: fn(Family, Model)) -> (Family, Model) {
  var rng = random.new(seed), family = Family(any_theme(seed))
  var model = Model {
    shared: any_theme(seed),
    all: [Separate { name: "default", theme: any_theme(seed) }],
  }

  for _ in 0..25 {
    take_step(edit family, edit model, edit rng)
    check(family, model)
  }

  (family, model)
}

fn expect_same(family: Family, model: Model) {
  expect family.names() == model.all.map(one => one.name)
  for position, one in model.all {
    theme = family.theme(position)
    expect theme == one.theme and theme.parts.keys() == one.theme.parts.keys()
    expect Set.of(plain.cells(theme).filter(cell => family.is_own(position, cell))) == one.owned
  }
}

test "after any edits, each variant is the theme that it would be in a file of its own" (
  seed: u64,
) {
  set_time_limit(120s)
  (family, model) = after_steps(seed, expect_same)
  expect_same(json.decode<Family>(json.encode(family)), model)
  for name in family.parts.keys() {
    themes = model.all.map(one => one.theme) + [model.shared]
    expect family.dependents(name) == family.parts.keys()
      .filter(other => themes.any(theme => edits.dependents(theme, name).has(other)))
  }
}

fn is_exported(theme: Theme, cell: Address, is_layer: Bool) -> Bool {
  plain.is_in_use(theme, cell)
    and plain.blended(theme, cell) is some(blended)
    and (not is_layer or plain.own(theme, cell) != blended)
}

test "each kind of file of all the variants reads back as the model's colors" (seed: u64) {
  set_time_limit(120s)
  (family, model) = after_steps(seed, (_, _) => {})
  with_layers = each(false, true)
  paintings = family.themes().map(theme => Painting(theme))
  sections = joint_export.sections(family.names(), paintings, with_layers)
  for position, one in model.all {
    var wanted = List<(Text, Color?)>(), colorless = List<Address>()
    for cell in plain.cells(one.theme) {
      (name, blended) = ("{cell}".replace(".", "--"), plain.blended(one.theme, cell))
      is_given = model.all.any(other => is_exported(other.theme, cell, false))
      if is_given { wanted.push((name, blended)) }
      rest = Address { ..cell, state: :rest }
      has_layer = model.all.any(other => is_exported(other.theme, cell, true))
        or (is_given and model.all.any(other => is_exported(other.theme, rest, true)))
      if with_layers and has_layer {
        wanted.push(
          ("{name}--layer", if blended is none { none } else { plain.own(one.theme, cell) })
        )
      }

      if blended is none and (is_given or plain.is_in_use(one.theme, cell)) { colorless.push(cell) }
    }

    expect sections[position].left_out == colorless
    for format in Format.all {
      found = read_joint_export(joint_export.write(sections, format), format, one.name)
      expect found.all(((_, value)) => value == "initial" or colors.parse(value) is not none)
      expect found.map(((name, value)) => (name, colors.parse(value)))
        == wanted.filter(((_, color)) => format == :css or color is not none)
    }
  }
}

test "the generated variants have enough in them for those tests to mean something" {
  set_time_limit(120s)
  families = List.filled_by(40, seed => after_steps(u64(seed), (_, _) => {}).0)
  expect [1, 2, 3, 4].all(size => families.any(family => family.variants.size == size))
  expect families.count(family => family.variants.any(one => one.own.values().has(none))) >= 10
  expect families.count(family => has_loop_in_only_some(family)) >= 5
}

fn has_loop_in_only_some(family: Family) -> Bool {
  0
    < family.themes().count(theme => Review(Painting(theme)).loops.is_empty())
    < family.variants.size
}
