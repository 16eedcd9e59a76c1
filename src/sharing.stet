// Finds the errors that copies have in common, which show how the copies are related.
import ./fit { Fit }
import ./lookalikes { Link }
import ./mistakes { Mistake }
import ./numeral { Reading }

pub data SharedError {
  mistake: Mistake,
  same: List<Mistake>,     // The same error in other copies.
  perhaps: List<Mistake>,  // Errors in other copies that match it as far as they can be read.
}

// Whether the error's line has this mistake under "In".
pub fn SharedError.is_in(self, other: Mistake) -> Bool { other == @mistake or @same.has(other) }

// Whether the error's line has this mistake at all.
fn SharedError.names(self, other: Mistake) -> Bool { @is_in(other) or @perhaps.has(other) }

fn is_same(a: Mistake, b: Mistake) -> Bool {
  claim result == go_wrong_alike(a, b)

  a.column != b.column and a.row == b.row and a.earliest == b.earliest and match (a.kind, b.kind) {
    (:slip(ours), :slip(theirs)) => ours.reading.is_same_as(theirs.reading)
    (:carried(ours), :carried(theirs)) => ours == theirs and not a.is_guessed and not b.is_guessed
    else => false
  }
}

fn may_be_same(a: Mistake, b: Mistake) -> Bool {
  claim result == may_go_wrong_alike(a, b)

  a.column != b.column and a.earliest <= b.row and b.earliest <= a.row and match (a.kind, b.kind) {
    (:slip(ours), :slip(theirs)) => ours.reading.may_be(theirs.reading)
    (:carried(ours), :carried(theirs)) => ours == theirs
    else => false
  }
}

// Two copies go wrong at the same row, by the same carried amount or with the same legible number.
// A guess at an amount doesn't show that.
spec fn go_wrong_alike(a: Mistake, b: Mistake) -> Bool {
  if a.column == b.column or a.row != b.row or a.earliest != b.earliest { return false }
  if a.kind is :carried(amount) {
    return b.kind == :carried(amount) and not a.is_guessed and not b.is_guessed
  }

  a.kind is :slip(ours)
    and b.kind is :slip(theirs)
    and ours.reading.is_legible()
    and theirs.reading.is_legible()
    and ours.reading.value() == theirs.reading.value()
    and (ours.reading.value() is not none or have_same_places(ours.reading, theirs.reading))
}

// This is for a number with a place that's out of range, such as 47;73 or 1s 17;73.
spec fn have_same_places(a: Reading, b: Reading) -> Bool {
  a == b
    or (a.whole_part().value() is some(whole)
      and b.whole_part().value() == whole
      and a.fraction() == b.fraction())
}

fn matches_of(mistake: Mistake, all: [Mistake], links: [Link]) -> SharedError {
  claim result.mistake == mistake
  claim every other: Mistake {
    result.same.has(other) == (all.has(other) and go_wrong_alike(mistake, other))
  }

  claim every other: Mistake {
    result.perhaps.has(other)
      == (all.has(other)
        and may_share(mistake, other, links)
        and may_head(mistake, other)
        and not go_wrong_alike(mistake, other))
  }

  its_own = lookalikes_of(mistake, links)
  SharedError {
    mistake,
    same: all.filter(other => is_same(mistake, other)),
    perhaps: all.filter(other => {
      (may_be_same(mistake, other) or its_own.has(other))
        and may_head(mistake, other)
        and not is_same(mistake, other)
    }),
  }
}

// A guess only heads a line of other guesses. It's on the line of any other error that it matches.
fn may_head(head: Mistake, other: Mistake) -> Bool { other.is_guessed or not head.is_guessed }

// Nothing that can be read tells the two apart, in what went wrong or in where it did.
spec fn may_go_wrong_alike(a: Mistake, b: Mistake) -> Bool {
  if a.column == b.column or a.row < b.earliest or b.row < a.earliest { return false }
  if a.kind is :carried(amount) { return b.kind == :carried(amount) }
  a.kind is :slip(ours) and b.kind is :slip(theirs) and ours.reading.may_be(theirs.reading)
}

spec fn may_share(a: Mistake, b: Mistake, links: [Link]) -> Bool {
  may_go_wrong_alike(a, b) or lookalikes_of(a, links).has(b)
}

// What looks like an error in one copy looks like it in every copy that has it.
fn lookalikes_of(mistake: Mistake, links: [Link]) -> List<Mistake> {
  claim every other: Mistake {
    result.has(other)
      == (other != mistake and any link in links {
        link.listed == other and (link.head == mistake or go_wrong_alike(mistake, link.head))
      })
  }

  links
    .filter(
      link => (link.head == mistake or is_same(mistake, link.head)) and link.listed != mistake
    )
    .map(link => link.listed)
}

pub fn in_fit(fitted: Fit) -> List<SharedError> {
  spec found = mistakes.in_fit(fitted)

  // A copy is only under "Perhaps in" if its error may be the line's, or a trace of it.
  claim every error in result {
    every other in error.perhaps {
      may_go_wrong_alike(error.mistake, other) or any twin: Mistake {
        (twin == error.mistake or go_wrong_alike(error.mistake, twin))
          and (lookalikes.may_stand_for(other, twin, fitted)
            or lookalikes.may_stand_for(twin, other, fitted))
      }
    }
  }

  // A guess never puts two copies together under "In", and only heads a line of other guesses.
  claim every error in result {
    every other in error.same { not other.is_guessed and not error.mistake.is_guessed }
  }

  claim every error in result {
    every other in error.perhaps { other.is_guessed or not error.mistake.is_guessed }
  }

  // That doesn't leave out any two errors that may be the same.
  claim every a in found {
    every b in found {
      if may_go_wrong_alike(a, b)
          or lookalikes.among(found, fitted).has(Link { head: a, listed: b }) {
        any error in result { error.names(a) and error.names(b) }
      }
    }
  }

  all = mistakes.in_fit(fitted)
  links = lookalikes.among(all, fitted)
  errors = shared_errors(all, links)
  prove every a in all {
    every b in all {
      if may_go_wrong_alike(a, b) or links.has(Link { head: a, listed: b }) {
        any error in errors { error.names(a) and error.names(b) }
      }
    }
  } by {
    // If the first is a guess, the pair is on the second's line.
    prove if links.has(Link { head: a, listed: b }) {
      (links.has(Link { head: b, listed: a }) or not a.is_guessed) and a != b
    }
  }

  errors
}

// In order of row, but with the lines that a guess heads last.
fn shared_errors(all: [Mistake], links: [Link]) -> List<SharedError> {
  claim every error in result {
    every other in error.same { go_wrong_alike(error.mistake, other) }
  }

  claim every error in result {
    every other in error.perhaps { may_share(error.mistake, other, links) }
  }

  claim every error in result {
    every other in error.perhaps { may_head(error.mistake, other) }
  }

  // No error is made up, and none is listed that only one copy has.
  claim every error in result {
    all.has(error.mistake)
      and (every other in error.same { all.has(other) })
      and (every other in error.perhaps { all.has(other) })
      and error.same.size + error.perhaps.size > 0
  }

  // No two copies that share an error are missed, and nor are two that may.
  claim every a in all {
    every b in all { are_listed(a, b, links, result) }
  }

  var errors = List<SharedError>()

  // The clearest mistake in a row goes first, so that the others are listed under it.
  in_order = all.sorted_by(each => (each.is_guessed, each.row, is_damaged(each), -each.earliest))
  for at, mistake in in_order {
    invariant every earlier in 0..at {
      every other in all { are_listed(in_order[earlier], other, links, errors) }
    }

    spec before = errors
    list_matches(edit errors, mistake, all, links)
    prove every earlier in 0..at {
      every other in all { are_listed(in_order[earlier], other, links, errors) }
    } by {
      stay_listed(in_order[earlier], other, links, before, errors)
    }
  }

  errors
}

// If the two are alike, some line has both under "In". If they may be, some line has both,
// though a guess leaves that to the other error's line.
spec fn are_listed(a: Mistake, b: Mistake, links: [Link], errors: [SharedError]) -> Bool {
  (if go_wrong_alike(a, b) {
    any error in errors { error.is_in(a) and error.is_in(b) }
  })
    and (if may_share(a, b, links) and may_head(a, b) {
      any error in errors { error.names(a) and error.names(b) }
    })
}

proof fn stay_listed(
  a: Mistake,
  b: Mistake,
  links: [Link],
  errors: [SharedError],
  more: [SharedError],
) {
  require errors.is_prefix_of(more)
  claim if are_listed(a, b, links, errors) { are_listed(a, b, links, more) }
}

// Adds a line for the mistake, unless those so far already say all that it would.
fn list_matches(edit errors: List<SharedError>, mistake: Mistake, all: [Mistake], links: [Link]) {
  claim every other in all { are_listed(mistake, other, links, errors) }
  claim errors == old errors or errors == old errors + [matches_of(mistake, all, links)]

  error = matches_of(mistake, all, links)
  if not is_implied(error, errors) { errors.push(error) }
}

fn is_implied(error: SharedError, listed: [SharedError]) -> Bool {
  mistake = error.mistake
  error.same.all(other => listed.any(line => line.is_in(mistake) and line.is_in(other)))
    and error.perhaps.all(other => listed.any(line => line.names(mistake) and line.names(other)))
}

// Whether the line links two places in the copies that none of those listed does. It's for a line
// from another fit, which may describe the same errors differently.
pub fn SharedError.adds_to(self, listed: [SharedError]) -> Bool {
  (@same + @perhaps).any(other => {
    not listed.any(line => line.has_place_of(@mistake) and line.has_place_of(other))
  })
}

fn SharedError.has_place_of(self, other: Mistake) -> Bool {
  place = (other.column, other.row)
  (@mistake.column, @mistake.row) == place
    or @same.any(each => (each.column, each.row) == place)
    or @perhaps.any(each => (each.column, each.row) == place)
}

fn is_damaged(mistake: Mistake) -> Bool {
  mistake.kind is :slip(entry) and not entry.reading.is_legible()
}
