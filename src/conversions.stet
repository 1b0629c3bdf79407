// What a conversion means: when two are the same, and which levels an old answer could be.
//
// A conversion is written as lists of names, whose order and repeats mean nothing. Everything here
// is built on `listed_for`, which reads such a list as a set of levels.
import ./design { Conversion, Design, Scale, ScaleLevel }
import ./meaning { could_convert }
import ./rubric { Level }

part lemmas/senses

// Some of a scale's levels, by position. A scale has at most 21.
pub type LevelSet = [Bool; 21]

pub const no_levels: LevelSet = [false; 21]

pub fn all_levels(scale: Scale) -> LevelSet {
  claim every at, is_in in result { is_in == (at < scale.levels.size) }

  var levels = no_levels
  for at in 0..scale.levels.size { levels[at] = true }
  levels
}

fn only(level: Level) -> LevelSet {
  var levels = no_levels
  levels[level] = true
  levels
}

// Which of these levels the conversion says that an old one could be.
fn listed_for(conversion: Conversion, old_name: Str, levels: [ScaleLevel]) -> LevelSet {
  claim if have_distinct_names(levels) {
    conversion.get(old_name) is some(names) and every at, is_listed in result {
      is_listed == (at < levels.size and names.has(levels[at].name))
    }
  }

  listed = conversion[old_name]
  var found = no_levels
  for done, name in listed {
    invariant if have_distinct_names(levels) {
      every at, is_listed in found {
        is_listed == (at < levels.size and listed[..done].has(levels[at].name))
      }
    }

    at = levels.find_where(level => level.name == name) else panic("a conversion has been checked")
    found[at] = true
  }

  found
}

// `Design.check` refuses a scale that repeats a name.
fn have_distinct_names(levels: [ScaleLevel]) -> Bool {
  every at, level in levels {
    every earlier in 0..at { levels[earlier].name != level.name }
  }
}

// Each old name, in sorted order, with the names that it could be.
pub type NormalForm = List<(Text, List<Text>)>

// Two conversions are the same if these are equal. Each list is in the order of `levels`, which are
// those of the conversion's scale. The digests that are saved with follow-ups are made from this,
// so it can't change.
pub fn normal_form(conversion: Conversion, levels: [ScaleLevel]) -> NormalForm {
  conversion.keys().sorted().map(old_name => {
    var names = List<Text>()
    for at, is_listed in listed_for(conversion, old_name, levels) {
      if is_listed { names.push(levels[at].name) }
    }

    (old_name, names)
  })
}

// What a scale's level names mean. That's the names in their order, and the scale's conversion from
// those same names, if it has one. So "poor, fair, good" has one sense, and gets another once it
// says that an old "good" could be "fair". Two scales match if their senses are equal.
pub data Sense { names: List<Text>, converts: List<LevelSet>? }

pub spec fn Sense.is_of(self, scale: Scale) -> Bool {
  opaque
  have_distinct_names(scale.levels)
    and @names.size == scale.levels.size
    and (every at, level in scale.levels { @names[at] == level.name })
    and match meaning.own_conversion(scale) {
      some(conversion) => @converts is some(converts)
        and converts.size == scale.levels.size
        and every i, from in scale.levels {
          every at, is_listed in converts[i] {
            is_listed
              == (at < scale.levels.size and meaning.leads_to(conversion, from, scale.levels[at]))
          }
        }
      none => @converts is none
    }
}

pub fn Sense.new(scale: Scale) -> Sense {
  require have_distinct_names(scale.levels)
  claim result.is_of(scale)

  names = scale.names()
  found = scale.find_conversion(names) else return Sense { names, converts: none }
  converts = names.map(name => listed_for(scale.converts[found], name, scale.levels))
  Sense { names, converts }
}

// Whether an answer that was given in the sense `own` stands in this one. A draft starts as a copy
// of the form in use, so a conversion that the old scale already had isn't news about its answers.
fn Sense.lets_stand(self, own: Sense) -> Bool {
  @names == own.names and (@converts is none or @converts == own.converts)
}

// Whether this has the names of `own`, in any order, but doesn't let its answers stand. A scale
// that has been tightened or reversed rereads the old one, and one whose levels were renamed
// doesn't.
pub fn Sense.rereads(self, own: Sense) -> Bool {
  if @names == own.names { return not @lets_stand(own) }
  @names.size == own.names.size
    and own.names.all(name => @names.has(name))
    and @names.all(name => own.names.has(name))
}

// Whether an answer with this name could be another level, once it's reread. A tightening that only
// says that an old "good" could be "fair" moves "good", and doesn't move "fair".
pub fn Sense.moves(self, name: Str) -> Bool {
  converts = @converts else return @names.any(other => other != name)
  any from, each in @names {
    each == name and any to, other in @names { converts[from].get(to) == true and other != name }
  }
}

pub spec fn Sense.changes(self, own: Sense, level: Int) -> Bool {
  0 <= level < own.names.size and @rereads(own) and @moves(own.names[level])
}

// One for each of a design's scales. They're frozen so that they can be shared, since a history
// keeps one for each item of each version.
pub type Senses = List<Frozen<Sense>>

pub spec fn are_senses_of(senses: Senses, design: Design) -> Bool {
  senses.size == design.scales.size and every at, scale in design.scales { senses[at].is_of(scale) }
}

pub fn senses_of(design: Design) -> Senses {
  claim are_senses_of(result, design)

  design.scales.map(scale => Frozen.of(Sense(scale)))
}

// How a scale reads the answers that were given on an older one. `converted` has the position of
// its conversion for them. Without one, a name doesn't carry over to other levels, since a 3 out of
// 5 isn't a 3 out of 3.
pub type Reading = stands | converted(Int) | any_level

pub spec fn Reading.is_between(self, from: Scale, to: Scale) -> Bool {
  stands = meaning.answer_stands(from.levels, from.converts, to.levels, to.converts)
  found = to.converts.find_where(each => meaning.is_conversion_from(each, from.levels))
  have_distinct_names(to.levels) and match self {
    :stands => stands
    :converted(at) => not stands and found == at
    :any_level => not stands and found is none
  }
}

// `own` is the old scale's sense, and `sense` is that of `to`.
pub fn reading(own: Sense, sense: Sense, to: Scale) -> Reading {
  claim every from: Scale {
    if own.is_of(from) and sense.is_of(to) { result.is_between(from, to) }
  } by {
    senses_stand_as_scales_do(own, from, sense, to)
  }

  if sense.lets_stand(own) { return :stands }
  :converted(to.find_conversion(own.names) else return :any_level)
}

// The levels of `to` that a level of `from` could be.
pub fn Reading.levels(self, from: Scale, old_level: Level, to: Scale) -> LevelSet {
  claim if @is_between(from, to) and old_level < from.levels.size {
    every level, could_be in result {
      could_be
        == could_convert(from.levels, from.converts, old_level, to.levels, to.converts, level)
    }
  }

  match self {
    :stands => only(old_level)
    :converted(at) => listed_for(to.converts[at], from.levels[old_level].name, to.levels)
    :any_level => all_levels(to)
  }
}
