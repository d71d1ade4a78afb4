// How the page puts numbers and findings into words.
import ../color { Ratio }

pub fn ratio(hundredths: Ratio) -> Text { "{hundredths / 100}.{(hundredths % 100).zero_pad(2)}" }

expect ratio(405) == "4.05" and ratio(2100) == "21.00"
