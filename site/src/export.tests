import json
import ./helpers { at, paint }
import ./samples

const glass = """
  page         | surface |        | black
  button       | surface | page   | #ffffff33 | red
  button-hover | palette |        | #0000ff80
  knot         | palette |        | hover
  """

test "each format has the blended colors, under names that can't clash" {
  found = tokens(paint(glass), false)
  expect write(found, :css) == """
    :root \{
      --page: #000000;
      --button: #333333;
      --button--hover: #ff0000;
      --button-hover: #0000ff80;
    }

    """
  expect write(found[..2], :scss) == "$page: #000000;\n$button: #333333;\n"
  expect json.decode<Map<Text, Text?>>(write(found, :json))
    == Map.of(found, token => (token.name(), token.value))
  expect left_out(paint(glass)) == [at("knot")]
}

test "a layer is added only where it differs from the swatch, or its Rest has one" {
  layers = tokens(paint(glass), true).filter(token => token.is_layer)
  expect write(layers, :scss) == "$button--layer: #ffffff33;\n$button--hover--layer: #ff0000;\n"
}

test "a theme with no colors still makes a valid file" {
  expect json.decode<Map<Text, Text>>(write([], :json)).is_empty()
}

expect file_stem(" My Theme/2! ") == "my-theme-2" and file_stem("夜") == "theme"

test "no two cells or layers have one name, even if parts are named to look like them" {
  parts = ["a", "a-hover", "a-layer", "a-hover-layer", "layer", "a-rest"]
  rows = parts.map(name => "{name} | surface | page{" | #ffffff33".repeat(5)}")
  found = tokens(paint("page | surface | | black\n{rows.join("\n")}"), true)
  expect found.size == 61 and Set.of(found.map(token => token.name())).size == 61
}

fn layers_of(painting: Painting) -> Map<Text, Text?> {
  Map.of(
    tokens(painting, true).filter(token => token.is_layer),
    token => (token.name(), token.value),
  )
}

test "Dusk's opaque states have layers where their Rest has one, and nowhere else" {
  dusk = Painting(samples.dusk)
  layers = layers_of(dusk)
  for (name, value) in [
    ("close--hover", "#dc4560"), ("close--pressed", "#c0274a"), ("row--selected", "#6a5cf0"),
    ("switch--selected", "#1f9d74"), ("menu-item--hover", "#6a5cf0"),
    ("menu-item--pressed", "#5b48db"),
  ] {
    expect layers["{name}--layer"] == value
  }

  expect not layers.has("primary--hover--layer")
  expect tokens(dusk, true).size == 181 and tokens(dusk, false).size == 126
}
