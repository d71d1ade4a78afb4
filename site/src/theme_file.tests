import json { Tree }
import ./generated { any_theme }
import ./helpers { at, file_with }

fn why_unreadable(text: Str) -> Text? {
  _ = read(text) catch mistake { return mistake.message }
  none
}

// A theme's file as the page saved it before there were variants, and as it does with two.
fn saved_files(seed: u64) -> List<Text> {
  var family = Family(any_theme(seed))
  family.add_variant("other", any_theme(seed))
  for cell in [at("p0"), at("p1.hover")] { family.set_own(1, cell, true) }
  family.rename_part("p2", "renamed")
  [json.encode(family.theme(1)), json.encode(family)]
}

// The way to each key, at any depth.
fn key_paths(tree: Tree) -> List<List<Text>> {
  var paths = List<List<Text>>()
  match tree {
    :object(fields) => for at, name in fields.names {
      paths.push([name])
      paths.append(key_paths(fields.values[at]).map(path => [name] + path))
    }
    :list(items) => for at, item in items {
      paths.append(key_paths(item).map(path => ["{at}"] + path))
    }
    else => {}
  }

  paths
}

test "whichever key is misspelled, the file is refused and the key is named" (seed: u64) {
  for text in saved_files(seed) {
    saved = json.parse(text).tree()
    for path in key_paths(saved) {
      if path[..] is ["parts", _] { continue }  // A part may have any name.
      key = path[path.size - 1]
      var marked = copy saved
      value = marked.edit_at(path, it => replace(edit it, :text("?"))) else panic("no such key")
      file = marked.json().replace("\"{key}\":\"?\"", "\"{key}x\":{value.json()}")
      expect why_unreadable(file)?.contains("{key}x\"") == true
    }
  }
}

test "with any key left out or null, a file opens as it would in the browser's storage" (
  seed: u64,
) {
  for text in saved_files(seed) {
    expect read(text) == json.decode<Family>(text)
    saved = json.parse(text).tree()
    for path in key_paths(saved) {
      if path == ["stet_version"] { continue }  // The variants would be lost.
      var (without, nulled) = (copy saved, copy saved)
      expect without.remove_at(path) is not none and nulled.put_at(path, :null)
      for file in [without.json(), nulled.json()] {
        expect (some(read(file)) catch _ { none }) == json.try_decode<Family>(file)
      }
    }
  }
}

test "a quoted number, a key that's given twice and a cell of no part are each refused by name" {
  (variants, problem) = each(
    (`{"name":"x","targets":{"text":"700"}}`, `"variants[0].targets.text": must be a whole number`),
    (`{"name":"x","locks":["a"],"locks":[]}`, `"variants[0].locks": appears twice`),
    (
      `{"name":"x"},{"name":"y","own":{"gone.hover":"#000000"}}`,
      `"gone.hover" isn't a cell of any part`,
    ),
  )
  expect why_unreadable(file_with(variants)) == "That isn't a theme file from this page: {problem}"
}
