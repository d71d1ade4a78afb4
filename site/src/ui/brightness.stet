// The page goes dark for a theme that has mostly light text, since a color looks different on a
// page that's much brighter or darker than its own.
import ./studio

live pairs =
  (studio.review.passing + studio.review.failing).filter_map(cell => studio.painting.pair(cell))

live has_light_text =
  @pairs.count(pair => pair.ink.to_oklab().0 > pair.background.to_oklab().0) * 2 > @pairs.size

// A loop can leave few pairs to go by, and the page shouldn't flash while it's being mended.
live is_telling = @pairs.size > studio.review.unmeasured.size

var was_dark = false

pub live is_dark = if @is_telling { @has_light_text } else { @was_dark }

task remember {
  restart on @is_dark

  @was_dark = @is_dark
}
