import json
import ./helpers { names, paint, read_joint_export }

// The sections of two variants, with their layers.
fn day_and_night(day: Str, night: Str) -> List<Section> {
  sections(["day", "night"], [paint(day), paint(night)], true)
}

test "a layer that one variant exports is given for both" {
  found = day_and_night(
    "panel | surface | | white\nnote | text | panel | black",
    "panel | surface | | black\nnote | text | panel | white | fade(rest, 50%)",
  )
  expect write(found, :scss) == """
    $day--panel: #ffffff;
    $day--note: #000000;
    $day--note--hover: #000000;
    $day--note--hover--layer: #000000;
    $night--panel: #000000;
    $night--note: #ffffff;
    $night--note--hover: #808080;
    $night--note--hover--layer: #ffffff80;

    """
}

test "a cell with no color has no layer either, and is listed even where it isn't in use" {
  found = day_and_night(
    "panel | surface | | white | | pressed\nnote | text | panel | black | #00000080",
    "panel | surface | | rest | | pressed\nnote | text | panel | white",
  )
  expect write(found, :css) == """
    :root, [data-theme="day"] \{
      --panel: #ffffff;
      --note: #000000;
      --note--hover: #7f7f7f;
      --note--hover--layer: #00000080;
    }

    [data-theme="night"] \{
      --panel: initial;
      --note: initial;
      --note--hover: initial;
      --note--hover--layer: initial;
    }

    """
  expect found.map(one => names(one.left_out))
    == ["panel.pressed note.pressed", "panel panel.pressed note note.hover note.pressed"]
  expect json.decode<Map<Text, Map<Text, Text>>>(write(found, :json)).map((_, one) => one.size)
    == [4, 0]
}

test "a state that one variant exports has a layer if another gives its Rest one" {
  found = day_and_night(
    "page | surface | | white\nchip | surface | page | #000000 | #ff0000",
    "page | surface | | white\nchip | surface | page | #00000080",
  )
  for format in Format.all {
    hovered = ["day", "night"].map(
      name => Map.of_pairs(read_joint_export(write(found, format), format, name))
          .get("chip--hover--layer")
        else "none"
    )
    expect hovered == ["#ff0000", "#00000080"]
  }
}
