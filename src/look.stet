// How a leaf is shown, in every kind of output.
import ./tokens { End }
import ./tree { Condition, Leaf, Sign }

// Hatching is for a damaged surface, and cross-hatching for one that's gone.
pub type Shading = clear | hatched | cross_hatched

// A plain layout is one to draw on. It leaves out damage, but still shows what's lost.
pub type Style = full | plain

pub data Look {
  label: Text,
  condition: Condition?,  // none if no word for it is shown
  is_solid: Bool,         // whether its line is solid, and not dashed
  shading: Shading,
}

// The code goes by `survives`. The claims go by this, so that a slip there can't change them too.
pub spec fn is_lost(leaf: Leaf) -> Bool {
  match leaf {
    :sign(sign) => sign.condition == :restored
    :gap(_) => true
    :ring(_, condition) => condition == :restored
  }
}

fn condition_of(leaf: Leaf) -> Condition? {
  match leaf {
    :sign(sign) => sign.condition
    :gap(_) => none
    :ring(_, condition) => condition
  }
}

// Whether a leaf can be seen on the wall.
pub fn survives(leaf: Leaf) -> Bool {
  claim result == not is_lost(leaf)

  condition_of(leaf) is some(:intact | :damaged)
}

table shading_in(condition: Condition?, style: Style) -> Shading {
  _                       | :plain => :clear
  some(:intact)           | :full  => :clear
  some(:damaged)          | :full  => :hatched
  some(:restored) or none | :full  => :cross_hatched
}

// A plain outline has no word for a condition, so there a restored ring end needs brackets too.
fn label_of(leaf: Leaf, style: Style) -> Text {
  match leaf {
    :sign(sign) => if survives(leaf) { sign.number } else { "[{sign.number}]" }
    :gap(_) => "gap"
    :ring(which, :restored) if style is :plain => "[ring-{which.name}]"
    :ring(which, _) => "ring-{which.name}"
  }
}

pub fn of(leaf: Leaf, style: Style) -> Look {
  // What's lost never passes for what survives, nor the other way around.
  claim result.is_solid == not is_lost(leaf)
  claim result.label == match leaf {
    :sign(sign) => if is_lost(leaf) { "[{sign.number}]" } else { sign.number }
    :gap(_) => "gap"
    :ring(:start, _) => if is_lost(leaf) and style is :plain {
      "[ring-start]"
    } else {
      "ring-start"
    }
    :ring(:end, _) => if is_lost(leaf) and style is :plain { "[ring-end]" } else { "ring-end" }
  }

  // In the full style, whatever is lost is shaded as a lost surface, and nothing else is.
  claim if style is :full { (result.shading == :cross_hatched) == is_lost(leaf) }

  // It also shades all damage and nothing that's intact, and gives each condition its word.
  claim if style is :full and leaf is :sign(Sign { condition, .. }) | :ring(_, condition) {
    (result.shading == :clear) == (condition == :intact) and result.condition == some(condition)
  }

  claim if style is :plain { result.shading == :clear and result.condition is none }

  condition = condition_of(leaf)
  Look {
    label: label_of(leaf, style),
    condition: if style is :full { condition } else { none },
    is_solid: survives(leaf),
    shading: shading_in(condition, style),
  }
}

// The label, and then any word for the condition.
pub fn Look.title(take self) -> Text {
  if @condition is some(condition) { "{@label} {condition.name}" } else { @label }
}

// A plain outline has no dashes, so the label alone has to tell a restoration from what survives.
claim every number: Text, condition: Condition {
  (of(:sign(Sign { number, condition }), :plain).label
      == of(:sign(Sign { number, condition: :intact }), :plain).label)
    == (condition != :restored)
}

claim every which: End, condition: Condition {
  (of(:ring(which, condition), :plain).label == of(:ring(which, :intact), :plain).label)
    == (condition != :restored)
}
