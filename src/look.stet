// How a leaf is shown, in every kind of output.
import ./damage { Condition, Leaf, Sign }
import ./tokens { End }

// Hatching is for a damaged surface, and cross-hatching for one that's gone.
pub type Shading = clear | hatched | cross_hatched

// A plain layout is one to draw on. It leaves out damage, but still shows what's lost.
pub type Style = full | plain

// A solid sign is one that can be seen on the wall.
pub data Look { label: Text, is_solid: Bool, shading: Shading }

table shading_in(condition: Condition) -> Shading {
  :intact   => :clear
  :damaged  => :hatched
  :restored => :cross_hatched
}

pub fn of(sign: Sign) -> Look {
  // A restored sign never passes for one that survives, nor the other way around.
  claim result.is_solid == (sign.condition != :restored)
  claim result.label == if result.is_solid { sign.number } else { "[{sign.number}]" }

  // Damage is always shaded, and nothing else is.
  claim (result.shading == :clear) == (sign.condition == :intact)

  // A lost surface is never shaded like one that's only damaged, nor the other way around.
  claim (result.shading == :cross_hatched) == (sign.condition == :restored)

  shading = shading_in(sign.condition)
  match sign.condition {
    :intact | :damaged => Look { label: sign.number, is_solid: true, shading }
    :restored => Look { label: "[{sign.number}]", is_solid: false, shading }
  }
}

pub spec fn is_lost(leaf: Leaf) -> Bool {
  match leaf {
    :sign(sign) => sign.condition == :restored
    :gap(_) => true
    :ring(_, condition) => condition == :restored
  }
}

pub fn shading_of(leaf: Leaf) -> Shading {
  // Whatever is lost is shaded as a lost surface, and nothing else is.
  claim (result == :cross_hatched) == is_lost(leaf)
  claim if leaf is :sign(sign) { result == of(sign).shading }
  claim if leaf is :ring(_, condition) { (result == :clear) == (condition == :intact) }

  match leaf {
    :sign(sign) => shading_in(sign.condition)
    :gap(_) => :cross_hatched
    :ring(_, condition) => shading_in(condition)
  }
}

// With no shading and no word for its condition, a leaf has only its label and its line to show
// that it's lost.
pub fn plain(leaf: Leaf) -> Look {
  claim result.shading == :clear
  claim result.is_solid == not is_lost(leaf)
  claim result.label == match leaf {
    :sign(sign) => if is_lost(leaf) { "[{sign.number}]" } else { sign.number }
    :gap(_) => "gap"
    :ring(:start, _) => if is_lost(leaf) { "[ring-start]" } else { "ring-start" }
    :ring(:end, _) => if is_lost(leaf) { "[ring-end]" } else { "ring-end" }
  }

  match leaf {
    :sign(sign) => Look { ..of(sign), shading: :clear }
    :gap(_) => Look { label: "gap", is_solid: false, shading: :clear }
    :ring(which, :restored) => Look {
      label: "[ring-{which.name}]",
      is_solid: false,
      shading: :clear,
    }
    :ring(which, :intact | :damaged) => Look {
      label: "ring-{which.name}",
      is_solid: true,
      shading: :clear,
    }
  }
}

// The outline has no dashes, so the label alone has to tell a restoration from what survives.
claim every number: Text, condition: Condition {
  (plain(:sign(Sign { number, condition })).label
      == plain(:sign(Sign { number, condition: :intact })).label)
    == (condition != :restored)
}

claim every which: End, condition: Condition {
  (plain(:ring(which, condition)).label == plain(:ring(which, :intact)).label)
    == (condition != :restored)
}
