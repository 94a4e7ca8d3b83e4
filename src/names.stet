// The names of agreements, parties, currencies and assets.
import printf

pub type Name = Text where not it.is_blank(), "can't be blank"

// Returns a name, or a line that has names in it, as it's printed. Names come from the user's
// files, so each control character becomes a mark that can't move the cursor or start a line.
pub fn printed(text: Str) -> Text { printf.replace_control_chars(text) }

// Every control character is printed as the same mark, so that can't be all that tells names apart.
pub fn print_alike(first: Str, second: Str) -> Bool { printed(first) == printed(second) }
