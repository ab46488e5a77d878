// Looks at where paths lead, without opening them.
import io

// Refuses a folder or a pipe without opening it, in the same words however the path is spelled.
pub fn check_kind(path: Path) {
  match io.stat(path)?.kind {
    some(:folder) => fail io.error(path, :is_folder)
    some(:pipe) => fail io.error(path, :not_file)
    else => {}
  }
}

// Which of two paths to follow each time. This is Thue and Morse's sequence, which has no steady
// beat for a link that keeps moving to fall in with.
const order_of_looks = [0, 1, 1, 0, 1, 0, 0, 1, 1, 0, 0, 1, 0, 1, 1, 0, 1, 0, 0, 1, 0, 1, 1, 0]

// Whether two paths lead to the same name in the same folder, as two hard links don't.
//
// They can't both be followed in one step, so a link that moves in between makes one place look
// like two. So each is followed several times, and any place that both have led to counts.
pub fn is_same_place(first: Path, second: Path) -> Bool {
  if first.display() == second.display() { return true }
  var places = [Set<Text>(), Set<Text>()]
  for which in order_of_looks {
    path = if which == 0 { first } else { second }
    place = io.real_path(path) catch io.Error { reason: :missing | :not_folder, .. } { continue }
    places[which].add(place)
  }

  places[0].has_any(places[1])
}
