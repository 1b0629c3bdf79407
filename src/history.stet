// Which old answers a redesign can't read, because their meaning has changed since they were given.
//
// Say that version 2 tightens a scale, so that a "good" from version 1 could now be "fair". A
// redesign that keeps that conversion can read the old "good". One that drops or replaces it can't,
// since a conversion doesn't say which version it's for. That "good" is then *outdated*, and could
// be any level. A "fair" from version 1 isn't, since no version has changed what it means.
//
// So an answer is outdated if a later version changes it, and that version's `Sense` has since been
// replaced. Being replaced only depends on what came after a version. So this walks backwards from
// the redesign, and what it has read for one review serves every other. A trial of recent reviews
// never reads the older versions.
import ./conversions { Sense, Senses, are_senses_of, senses_of }
import ./design { Design, Item, Scale, Section }
import ./meaning { Origin, is_outdated, levels_for, scale_in }
import ./rubric { Level }
import ./state { State }

part lemmas/outdating

// One of a form's versions, as a redesign finds it.
pub data PastVersion {
  design: Design,
  outdated: List<List<List<Bool>>>,  // by section, item and level
  senses: Senses,
  drafted: Senses,  // the redesign's
}

pub spec fn PastVersion.is_for(self, origin: Origin, redesign: Design) -> Bool {
  identical(origin.design, @design)
    and are_senses_of(@senses, @design)
    and are_senses_of(@drafted, redesign)
    and @outdated.size == @design.sections.size
    and every at, section in @design.sections {
      @outdated[at].size == section.items.size and every i, item in section.items {
        @outdated[at][i].size == levels_for(@design, item).size
          and every level, found in @outdated[at][i] {
            found == is_outdated(origin, item, level, redesign)
          }
      }
    }
}

// Once any adopted version has said that an answer could be some other level, every later trial
// allows that level, and all the others that it said, wherever its draft has their names.
pub proof fn no_trial_forgets_a_change(
  origin: Origin,
  old_item: Item,
  old_level: Level,
  adopted: Int,
  redesign: Design,
  at: Int,
  position: Int,
) {
  require 0 <= adopted < origin.later.size
  require meaning.is_usable(redesign) and meaning.is_at(redesign, old_item.id, at, position)

  spec item = redesign.sections[at].items[position]
  claim if meaning.scale_for(origin.design, old_item) is some(own)
      and scale_in(origin.later[adopted], item.id) is some(changed)
      and meaning.changes_meaning(own, old_level, changed) {
    every said: Level, level: Level {
      if meaning.could_convert(
        own.levels, own.converts, old_level, changed.levels, changed.converts, said,
      ) and levels_for(redesign, item).get(level)?.name == changed.levels[said].name {
        meaning.could_become(origin, old_item, :level(old_level), redesign, item, :level(level))
      }
    }
  }

  an_item_has_its_own_scale(redesign, at, position)
  if meaning.scale_for(origin.design, old_item) is some(own)
      and scale_in(origin.later[adopted], item.id) is some(changed)
      and meaning.changes_meaning(own, old_level, changed)
      and scale_in(redesign, item.id) is some(drafted)
      and not is_outdated(origin, old_item, old_level, redesign) {
    a_kept_answer_matches_each_change(origin, old_item, old_level, adopted, redesign)
    matching_scales_convert_alike(own, old_level, changed, drafted)
  }
}

// By item id. Many items are on one scale, so they share a frozen sense, and none needs a copy.
fn by_item(design: Design, by_scale: Senses) -> Map<Text, Frozen<Sense>> {
  proved require are_senses_of(by_scale, design)
  claim every id: Text { is_sense_in(result.get(id), design, id) }

  var senses = Map<Text, Frozen<Sense>>()
  for done, section in design.sections {
    invariant are_by_item(senses, items_in(design.sections[..done]), design, by_scale)

    for at, item in section.items {
      invariant are_by_item(
        senses,
        items_in(design.sections[..done]) + section.items[..at],
        design,
        by_scale,
      )

      senses[item.id] = by_scale[design.find_scale(item)]
    }
  }

  senses
}

// A sense that an item had before a later version or the redesign gave it another. `age` counts
// back from the version in use, which is 0. So if versions 2 and 3 had the sense, and version 5 is
// in use, its age is 2, and it can only outdate answers from before version 3.
data Replaced { sense: Frozen<Sense>, age: Int }

// The senses that an item has had, going back from the redesign's.
type Timeline {
  drafted: Frozen<Sense>,
  replaced: List<Replaced> = [],
  versions: Int = 0,
  by_age: ProofOnly<List<Frozen<Sense>?>> = proof_only([]),
}
  claim @versions == @by_age.size
  claim every each in @replaced {
    was_replaced(@by_age, each.age, @drafted) and @by_age[each.age] == each.sense
  }

  claim every age, sense in @by_age {
    if was_replaced(@by_age, age, @drafted) {
      any each in @replaced { each.age <= age and sense == each.sense }
    }
  }

// Adds the version before those so far. Its sense is none if it lacks the item.
fn Timeline.go_back(edit self, earlier: Frozen<Sense>?) {
  claim @drafted == old @drafted and @by_age == old @by_age + [earlier]

  if earlier is some(sense) and sense != (@replaced.last()?.sense else @drafted) {
    @replaced.push(Replaced { sense, age: @versions })
  }

  @versions += 1
  @by_age = proof_only(@by_age + [earlier])
}

// Which levels of `own` are outdated by the newest `count` versions.
fn Timeline.outdated(self, own: Sense, count: Int) -> List<Bool> {
  claim result.size == own.names.size
  claim every level, found in result { found == @outdates(own, level, count) }

  rereading = @replaced.filter(each => each.age < count and each.sense.rereads(own))
  own.names.map(name => rereading.any(each => each.sense.moves(name)))
}

// A timeline for each of a redesign's items. It reads each version once, and only if it's needed.
pub type History { drafted: Senses, timelines: Map<Text, Timeline>, versions: Int = 0 }

// Whether all that it has read so far is from this form's versions, and for this redesign.
pub spec fn History.is_for(self, state: State, form: Str, redesign: Design) -> Bool {
  are_senses_of(@drafted, redesign)
    and (every id: Text { is_sense_in(@timelines.get(id)?.drafted, redesign, id) })
    and (every number: Int {
      if 0 <= state.versions.count_under(form) - number < @versions {
        state.versions.row((form, number)) is not none
      }
    })
    and every id, timeline in @timelines {
      timeline.by_age.size == @versions and every age, sense in timeline.by_age {
        state.versions.row((form, state.versions.count_under(form) - age)) is some(version)
          and is_sense_in(sense, version.design, id)
      }
    }
}

pub fn History.new(redesign: Design) -> History {
  claim every state: State, form: Text { result.is_for(state, form, redesign) }

  by_scale = senses_of(redesign)
  senses = by_item(redesign, by_scale)
  var timelines = Map<Text, Timeline>()
  for id, drafted in senses {
    invariant every other: Text {
      timelines.get(other)?.drafted == if _rest.has(other) { none } else { senses.get(other) }
    }

    invariant every _, timeline in timelines { timeline.versions == 0 }

    timelines[id] = Timeline { drafted }
  }

  History { drafted: by_scale, timelines }
}

// Every call has to be given the same state and form.
pub fn History.past_version(edit self, state: State, form: Str, version: Int) -> PastVersion {
  claim every redesign: Design {
    if (old self).is_for(state, form, redesign) {
      @is_for(state, form, redesign)
        and state.origin(form, version) is some(origin)
        and result.is_for(origin, redesign)
    }
  }

  newest = state.versions.count_under(form)
  while @versions < newest - version {
    invariant every redesign: Design {
      if (old self).is_for(state, form, redesign) { @is_for(state, form, redesign) }
    }

    senses = state.versions.read((form, newest - @versions), each => {
      by_item(each.design, senses_of(each.design))
    })

    @go_back(senses else panic("an adopted version is never removed"))
  }

  prove every redesign: Design, number: Int {
    if @is_for(state, form, redesign) and version < number <= newest {
      state.versions.row((form, number)) is not none
    }
  }

  @look_back_at(state.design(form, version), newest - version)
}

// `age` is how many versions have been adopted since this one.
fn History.look_back_at(self, take design: Design, age: Int) -> PastVersion {
  claim every origin: Origin, redesign: Design {
    if identical(origin.design, old design)
        and are_senses_of(@drafted, redesign)
        and origin.later.size == max(age, 0)
        and @has_read(origin, redesign) {
      result.is_for(origin, redesign)
    }
  }

  senses = senses_of(design)
  outdated = design.sections.map(section => section.items.map(item => {
    @outdated_levels(item, senses[design.find_scale(item)], age)
  }))

  PastVersion { design, outdated, senses, drafted: @drafted }
}

fn History.outdated_levels(self, item: Item, own: Sense, age: Int) -> List<Bool> {
  claim result.size == own.names.size
  claim every origin: Origin, redesign: Design, level: Int {
    if 0 <= level < result.size
        and meaning.scale_for(origin.design, item) is some(scale)
        and own.is_of(scale)
        and origin.later.size == max(age, 0)
        and @has_read(origin, redesign) {
      result[level] == is_outdated(origin, item, level, redesign)
    }
  } by {
    if @timelines.get(item.id) is some(timeline)
        and scale_in(redesign, item.id) is some(drafted)
        and meaning.scale_for(origin.design, item) is some(scale)
        and own.is_of(scale)
        and @has_read(origin, redesign) {
      timeline_follows_the_rule(timeline, own, scale, drafted, origin, item, level, redesign)
    }
  }

  timeline = @timelines.get(item.id) else return List.filled(own.names.size, false)
  timeline.outdated(own, age)
}

fn History.go_back(edit self, senses: Map<Text, Frozen<Sense>>) {
  claim @versions == old @versions + 1
  claim every id: Text {
    match (old @timelines).get(id) {
      some(was) => @timelines.get(id) is some(now)
        and now.drafted == was.drafted
        and now.by_age == was.by_age + [senses.get(id)]
      none => not @timelines.has(id)
    }
  }

  for id, edit timeline in @timelines { timeline.go_back(senses.get(id)) }
  @versions += 1
}
