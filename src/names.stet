// The names of agreements, parties, currencies and assets.
import printf

pub type Name = Text where not it.is_blank(), "can't be blank"

// Every control character is printed as the same mark, so that can't be all that tells names apart.
pub fn print_alike(first: Str, second: Str) -> Bool {
  printf.replace_control_chars(first) == printf.replace_control_chars(second)
}
