// Why a formula, a name, a variant or a file was refused, in a sentence for the artist.
pub data Mistake { message: Text }
