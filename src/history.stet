// Which old answers a redesign can't read, because their meaning has changed since they were given.
//
// A conversion doesn't say which version it's for. So once a version has changed what an answer
// means, the answer can only be read by that version's scale, and is outdated if that's replaced.
import ./design { Design, Scale }
import ./state { State }

// For each of a version's items, section by section, whether each of its levels is outdated.
pub type Outdated = List<List<List<Bool>>>

// What a scale's level names mean. Two scales match if these are equal.
data Sense {
  names: List<Text>,
  converts: List<List<Bool>>?,  // From those names, if it has that: which levels each could be.
}

fn Sense.new(scale: Scale) -> Sense {
  names = scale.names()
  found = scale.find_conversion(names) else return Sense { names, converts: none }
  converts = names.map(from => {
    listed = scale.converts[found][from]
    names.map(to => listed.has(to))
  })

  Sense { names, converts }
}

// Whether this keeps the names of `own`, and a trial wouldn't let its answers stand.
fn Sense.rereads(self, own: Sense) -> Bool {
  if @names == own.names { return @converts is not none and @converts != own.converts }
  @names.size == own.names.size
    and own.names.all(name => @names.has(name))
    and @names.all(name => own.names.has(name))
}

// Whether an answer with this name could be another level, where it's reread.
fn Sense.moves(self, name: Str) -> Bool {
  converts = @converts else return @names.any(other => other != name)
  from = @names.find(name) else panic("it keeps the answer's name")
  any to, other in @names { other != name and converts[from][to] }
}

// By item id.
fn senses_in(design: Design) -> Map<Text, Frozen<Sense>> {
  by_scale = design.scales.map(scale => Frozen.of(Sense(scale)))
  var senses = Map<Text, Frozen<Sense>>()
  for item in design.sections.flat_map(section => section.items) {
    senses[item.id] = by_scale[design.find_scale(item)]
  }

  senses
}

// `age` is how many versions have been adopted since the last of a run that had this sense.
data Replaced { sense: Frozen<Sense>, age: Int }

// The senses that an item has had, going back from the redesign's.
type Timeline { drafted: Frozen<Sense>, replaced: List<Replaced> = [], versions: Int = 0 }

// Adds the version before those so far. Its sense is none if it lacks the item.
fn Timeline.go_back(edit self, earlier: Frozen<Sense>?) {
  if earlier is some(sense) and sense != (@replaced.last()?.sense else @drafted) {
    @replaced.push(Replaced { sense, age: @versions })
  }

  @versions += 1
}

// Which levels of `own` are outdated by the newest `count` versions.
fn Timeline.outdated(self, own: Sense, count: Int) -> List<Bool> {
  rereading = @replaced.filter(each => each.age < count and each.sense.rereads(own))
  own.names.map(name => rereading.any(each => each.sense.moves(name)))
}

// A timeline for each of a redesign's items. It reads each version once, and only if it's needed.
pub type History { timelines: Map<Text, Timeline>, versions: Int = 0 }

pub fn History.new(redesign: Design) -> History {
  var timelines = Map<Text, Timeline>()
  for id, drafted in senses_in(redesign) { timelines[id] = Timeline { drafted } }
  History { timelines }
}

// Every call has to be given the same state and form.
pub fn History.outdated(edit self, state: State, form: Str, version: Int) -> Outdated {
  newest = state.versions.count_under(form)
  while @versions < newest - version { @go_back(state.design(form, newest - @versions)) }

  design = state.design(form, version)
  by_scale = design.scales.map(scale => Sense(scale))
  design.sections.map(section => section.items.map(item => {
    own = by_scale[design.find_scale(item)]
    timeline = @timelines.get(item.id) else return List.filled(own.names.size, false)
    timeline.outdated(own, newest - version)
  }))
}

fn History.go_back(edit self, design: Design) {
  senses = senses_in(design)
  for id, edit timeline in @timelines { timeline.go_back(senses.get(id)) }
  @versions += 1
}
