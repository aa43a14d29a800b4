// An inscription that the new reader and the old one agree on.
import ./damage
import ./grouping
import ./old_reader { OldReader }
import ./tokens
import ./tree { Part }

// Only `Reading.of` can make one, so code that takes a Reading never sees an unchecked inscription.
pub type Reading { pub readonly root: Part }

// The first sign on which the readers differ. A reader has none there if its list has ended.
pub data Disagreement { index: Size, ours: Text?, theirs: Text? }

pub Disagreement is Shown {
  fn text(self) -> Text {
    "sign {@index + 1} is {@ours else "missing"}, but the old reader has {@theirs else "nothing"}"
  }
}

fn first_difference(ours: [Text], theirs: [Text]) -> Disagreement? {
  claim (result is none) == (ours == theirs)

  for index in 0..max(ours.size, theirs.size) {
    invariant index <= min(ours.size, theirs.size) and ours[..index] == theirs[..index]

    if ours.get(index) != theirs.get(index) {
      return Disagreement { index, ours: ours.get(index), theirs: theirs.get(index) }
    }
  }

  none
}

pub fn Reading.of(code: Str) -> Reading {
  claim if succeeds { result.root == grouping.read(code) }
  claim if succeeds {
    tree.leaves_of(result.root) == damage.recorded_leaves(tokens.split(code))
  }

  claim if succeeds {
    any OldReader.flat_signs(asked) returned numbers {
      asked == code and numbers == tree.signs_of(result.root).map(sign => sign.number)
    }
  }

  // A code that can be read is refused only if the old reader disagrees.
  claim if fails and grouping.read(code) returns readable {
    any OldReader.flat_signs(asked) returned numbers {
      asked == code and numbers != tree.signs_of(readable).map(sign => sign.number)
    }
  }

  root = grouping.read(code)
  ours = root.signs().map(sign => sign.number)
  if first_difference(ours, OldReader.flat_signs(code)) is some(difference) { fail difference }
  Reading { root }
}
