// Finds the errors that copies have in common, which show how the copies are related.
import ./mistakes { Mistake }

pub data SharedError {
  mistake: Mistake,
  same: List<Mistake>,     // The same error in other copies.
  perhaps: List<Mistake>,  // Errors in other copies that match it as far as they can be read.
}

fn is_same(a: Mistake, b: Mistake) -> Bool {
  a.column != b.column and a.row == b.row and a.earliest == b.earliest and match (a.kind, b.kind) {
    (:slip(ours), :slip(theirs)) => ours.reading.is_same_as(theirs.reading)
    (:carried(ours), :carried(theirs)) => ours == theirs
    else => false
  }
}

fn may_be_same(a: Mistake, b: Mistake) -> Bool {
  a.column != b.column and a.earliest <= b.row and b.earliest <= a.row and match (a.kind, b.kind) {
    (:slip(ours), :slip(theirs)) => ours.reading.may_be(theirs.reading)
    (:carried(ours), :carried(theirs)) => ours == theirs
    else => false
  }
}

// Two copies go wrong at the same row, by the same carried amount or with the same legible number.
spec fn go_wrong_alike(a: Mistake, b: Mistake) -> Bool {
  if a.column == b.column or a.row != b.row or a.earliest != b.earliest { return false }
  if a.kind is :carried(amount) { return b.kind == :carried(amount) }
  a.kind is :slip(ours)
    and b.kind is :slip(theirs)
    and ours.reading.is_legible()
    and theirs.reading.is_legible()
    and ours.reading.value() == theirs.reading.value()
    and (ours.reading.value() is not none or ours.reading == theirs.reading)
}

fn matches_of(mistake: Mistake, all: [Mistake]) -> SharedError {
  SharedError {
    mistake,
    same: all.filter(other => is_same(mistake, other)),
    perhaps: all.filter(other => may_be_same(mistake, other) and not is_same(mistake, other)),
  }
}

// In order of row.
pub fn shared_errors(all: [Mistake]) -> List<SharedError> {
  claim every error in result {
    every other in error.same { go_wrong_alike(error.mistake, other) }
  }

  var errors = List<SharedError>()

  // A legible slip goes first, so that damaged ones are listed under it.
  for mistake in all.sorted_by(each => (each.row, is_damaged(each))) {
    if errors.any(error => error.same.has(mistake) or error.perhaps.has(mistake)) { continue }
    error = matches_of(mistake, all)
    if not error.same.is_empty() or not error.perhaps.is_empty() { errors.push(error) }
  }

  errors
}

fn is_damaged(mistake: Mistake) -> Bool {
  mistake.kind is :slip(entry) and not entry.reading.is_legible()
}
