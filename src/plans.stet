// Decides which copies of an upload are made from a larger copy, and which need the original.
import ./geometry { Cut, Dimensions, View, is_exact_cut, is_sound_cut, takes_all_of }
import ./presets { Preset, PresetName }

// How to make one copy: take `cut` out of the source, and shrink it to the view's dimensions.
pub data Step {
  name: PresetName,
  view: View,
  source: Size?,  // the position of an earlier step, or none for the original
  cut: Cut,
  // False if this cut or a source's was widened to whole pixels, so that the copy shows a sliver
  // beyond its view.
  is_exact: Bool,
  // An earlier set has this copy, so nothing is run for it. It has no source among the steps.
  is_kept: Bool,
}

// A copy that exists. It keeps any sliver that it was made with, whatever sizes are wanted later.
pub data MadeCopy { name: PresetName, view: View, is_exact: Bool }

pub type Plan { pub readonly original: Dimensions, pub readonly steps: List<Step> }
  // No copy is made from a smaller picture, or from a crop that lacks part of it.
  claim every at, step in @steps { is_sound(step, @original, @steps, at) }
  claim every step in @steps { not step.is_kept or step.source is none }

spec fn is_sound(step: Step, original: Dimensions, steps: [Step], at: Int) -> Bool {
  from = step.source else return is_cut_from(View.of_original(original), step)
  from < at
    and from < steps.size
    and is_cut_from(steps[from].view, step)
    and (steps[from].is_exact or (takes_all_of(step.cut, steps[from].view) and not step.is_exact))
}

spec fn is_cut_from(source: View, step: Step) -> Bool {
  is_sound_cut(source, step.cut, step.view)
    and (is_exact_cut(source, step.cut, step.view) or not step.is_exact)
}

pub spec fn makes(step: Step, preset: Preset, original: Dimensions) -> Bool {
  step.name == preset.name and step.view == preset.view_of(original)
}

spec fn is_kept_rightly(step: Step, reusable: [MadeCopy]) -> Bool {
  if step.is_kept {
    reusable.has(MadeCopy { name: step.name, view: step.view, is_exact: step.is_exact })
  } else {
    every made in reusable { made.name != step.name or made.view != step.view }
  }
}

// Positions in a copy with a sliver are slightly off, so it's only ever used whole.
fn Step.can_supply(self, view: View) -> Bool {
  @view.covers(view) and @view.area() > view.area() and (@is_exact or @view.shows_same_part(view))
}

// Keeps each copy in `reusable` that's just as it's wanted, and plans the others.
pub fn Plan.new(original: Dimensions, wanted: [Preset], reusable: [MadeCopy] = []) -> Plan {
  claim result.original == original and result.steps.size == wanted.size

  // Every size is planned.
  claim every preset in wanted {
    any step in result.steps { makes(step, preset, original) }
  }

  // Just the copies that are as they're wanted are kept, each with the sliver that it has.
  claim every step in result.steps { is_kept_rightly(step, reusable) }

  var plan = Plan { original, steps: [] }

  // The largest come first, so that every possible source of a copy is planned before it.
  for preset in wanted.sorted_by(each => -each.view_of(original).area()) {
    plan.add(preset.name, preset.view_of(original), reusable)
  }

  plan
}

fn Plan.add(edit self, name: PresetName, view: View, reusable: [MadeCopy]) {
  proved require View.of_original(@original).covers(view)

  kept = reusable.first_where(made => made.name == name and made.view == view)
  source = if kept is none { @smallest_source(view) } else { none }
  from = @view_at(source)
  is_exact = match kept {
    some(made) => made.is_exact
    none => from.cuts_exactly(view) and (source.map(at => @steps[at].is_exact) else true)
  }

  cut = from.cut_for(view)
  @steps.push(Step { name, view, source, cut, is_exact, is_kept: kept is not none })
}

// The original wins a tie, since a copy of its size would lose quality and save no memory.
fn Plan.smallest_source(self, view: View) -> Size? {
  claim if result is some(at) { at < @steps.size and @steps[at].can_supply(view) }

  var best: Size? = none
  for at, step in @steps {
    if step.can_supply(view) and step.view.area() < @view_at(best).area() { best = at }
  }

  best
}

pub fn Plan.view_at(self, source: Size?) -> View {
  if source is some(at) { @steps[at].view } else { View.of_original(@original) }
}

pub fn Plan.copies(self) -> List<MadeCopy> {
  @steps.map(step => MadeCopy { name: step.name, view: step.view, is_exact: step.is_exact })
}
