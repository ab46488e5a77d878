// A request that can't be met.
import ./header { Header }

// The message is the reason to give the user.
pub data Refusal { message: Text }

pub fn too_few_letters(header: Header) -> Refusal {
  Refusal { message: "the inscription has only {header.letter_count.with_noun("letter")}" }
}
