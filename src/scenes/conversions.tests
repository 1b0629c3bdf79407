// Conversions between scales, and how they carry across a form's versions.
import json
import server/scenarios
import ../design { Conversion, Design, Item, Scale, ScaleLevel, Section }
import ../redesigns { Choice }
import ../samples {
  bonus_call, clean_call, converting_form, good_becomes, support_design, support_form,
  support_form_with, tightening,
}
import ./center { follow_up, log_in, open_center, with_server }

test "a scale can get stricter and keep its names, and a copy of it isn't stricter again"
    with scenarios {
  with_server(() => {
    center = open_center()
    _ = center.review(center.ann, clean_call)
    stricter = center.draft(converting_form(tightening))
    expect center.tried(stricter) == ["70.00 to 100.00 uncertain [solution]"]

    center.adopt_draft(stricter)
    _ = center.review(center.ann, clean_call, version: 2)
    copied = center.draft(converting_form(good_becomes(`["good", "fair"]`)))
    expect center.tried(copied)
      == ["70.00 to 100.00 uncertain [solution]", "100.00 to 100.00 same []"]
    expect center.averages(copied) == "100.00, then 85.00 to 100.00"

    expect center.tried(center.draft(converting_form(good_becomes(`["fair"]`))))
      == ["40.00 to 100.00 uncertain [solution]", "70.00 to 70.00 falls []"]
  })
}

test "an answer from before a tightening could be any level, unless the draft has that tightening"
    with scenarios {
  with_server(() => {
    center = open_center()
    first = center.review_over_and_under().text_at("id")
    center.adopt(converting_form(tightening))
    _ = center.review(center.ann, bonus_call, version: 2)
    (a_same, b_same) = ("105.00 to 105.00 same []", "61.67 to 61.67 same []")
    a_lost = "45.00 to 105.00 uncertain [solution]"
    expect center.tried(center.draft(converting_form(tightening)))
      == ["75.00 to 105.00 uncertain [solution]", b_same, a_same]

    untightened = center.draft(support_form)
    expect center.tried(untightened) == [a_lost, b_same, a_same]
    expect center.row(untightened, first).json_at("choices")
      == `{"solution":["poor","fair","good"]}`

    next = center.draft(
      converting_form(`{"poor": ["poor"], "fair": ["poor", "fair"], "good": ["good"]}`)
    )
    expect center.tried(next) == [a_lost, "31.67 to 61.67 uncertain [solution]", a_same]
    expect follow_up(center.lee.client, next, first, "solution=fair").status() == 201
    expect center.tried(next)[0] == "75.00 to 75.00 falls []"
  })
}

test "a tightening that was dropped can't be brought back, and a follow-up still counts"
    with scenarios {
  with_server(() => {
    center = open_center()
    heard = center.review(center.ann, bonus_call).text_at("id")
    _ = center.review(center.ann, bonus_call)
    draft = center.draft(converting_form(tightening))
    expect follow_up(center.lee.client, draft, heard, "solution=fair").status() == 201
    center.adopt(converting_form(tightening))

    // A version that lacks the item says nothing about it.
    center.adopt(support_form_with(`"id": "solution"`, `"id": "outcome"`))
    settled = "75.00 to 75.00 falls []"
    expect center.tried(draft) == [settled, "75.00 to 105.00 uncertain [solution]"]

    center.adopt(support_form)
    expect center.tried(draft) == [settled, "45.00 to 105.00 uncertain [solution]"]
  })
}

test "a tightening that's adopted again doesn't change reviews from when it first held"
    with scenarios {
  with_server(() => {
    center = open_center()
    tightened = converting_form(tightening)
    for at, next in [tightened, support_form, tightened] {
      _ = center.review(center.ann, bonus_call, version: at + 1)
      center.adopt(next)
    }

    expect center.tried(center.draft(tightened)) == [
      "45.00 to 105.00 uncertain [solution]",
      "105.00 to 105.00 same []",
      "75.00 to 105.00 uncertain [solution]",
    ]
  })
}

// The sample form, where `quality` has five levels with these names.
fn five_level_form(names: Str, converts: Str = "[]") -> Text {
  var design = support_design()
  design.scales[1].levels =
    List.filled_by(5, at => ScaleLevel { name: names[at..at + 1], credit: 25 * at })
  design.scales[1].converts = json.decode<List<Conversion>>(converts)
  json.encode(design)
}

test "a tightening doesn't turn over an answer from before its scale was reversed" with scenarios {
  with_server(() => {
    var center = open_center()
    center.form = center.add_form(five_level_form("12345"))
    first = center.review(center.ann, bonus_call.replace("good", "5"))
    reversal = `[{"1": ["5"], "2": ["4"], "3": ["3"], "4": ["2"], "5": ["1"]}]`
    center.adopt(five_level_form("54321", reversal))
    second = center.review(center.ann, bonus_call.replace("good", "1"), version: 2)
    expect first.json_at("score") == "105.00" and second.json_at("score") == "105.00"

    (same, lost) = ("105.00 to 105.00 same []", "45.00 to 105.00 uncertain [solution]")
    expect center.tried(center.draft(five_level_form("54321", reversal))) == [same, same]
    stricter = `[{"1": ["1", "2"], "2": ["2"], "3": ["3"], "4": ["4"], "5": ["5"]}]`
    expect center.tried(center.draft(five_level_form("54321", stricter)))
      == [lost, "90.00 to 105.00 uncertain [solution]"]

    back = center.draft(five_level_form("12345", reversal))
    expect center.tried(back) == [lost, same]
    expect follow_up(center.lee.client, back, first.text_at("id"), "solution=5").status() == 201
    expect center.tried(back) == [same, same]
  })
}

test "a new draft's conversion has to fit a scale, unless the version in use has it"
    with scenarios {
  with_server(() => {
    center = open_center()
    (lee, drafts) = (center.lee.client, "/forms/{center.form}/drafts")
    partial = converting_form(tightening.replace(`"poor": ["poor"], `, ""))
    for mistyped in [partial, converting_form(tightening.replace(`"poor":`, `"Poor":`))] {
      refusal = lee.post(drafts, mistyped)
      expect refusal.status() == 400 and refusal.text_at("field") == "scales[1].converts[0]"
    }

    expect lee.get(drafts).int_at("drafts.size") == 0
    expect lee.post("/forms/x/drafts", partial).status() == 404
    for conversion in [tightening, `{"no": ["poor"], "yes": ["fair", "good"]}`] {
      expect lee.post(drafts, converting_form(conversion)).status() == 201
    }

    form = lee.post("/forms", partial)
    its_drafts = "/forms/{form.text_at("id")}/drafts"
    expect form.status() == 201 and lee.post(its_drafts, partial).status() == 201

    // A draft that was saved can still be tried, once the version in use has lost its conversion.
    saved = lee.post(its_drafts, partial).text_at("id")
    plain = lee.post(its_drafts, support_form).text_at("id")
    expect lee.post("{its_drafts}/{plain}/adopt", "").status() == 201
    expect lee.post(its_drafts, partial).status() == 400
    expect lee.get("{its_drafts}/{saved}/trial").status() == 200
  })
}

// Names for two scales, and for their conversions. Each list is some of these, in either order.
const few_names: List<Text> = ["a", "A", "b", "c"]

data Picked { omits: [Choice; 2], is_reversed: Bool }

fn Picked.names(self) -> List<Text> {
  names = few_names.filter(name => @omits.all(at => few_names[at % 4] != name))
  if @is_reversed { names.reversed() } else { names }
}

// The first name of `from` converts to the worst level, the best or both, and the rest to the best.
data Sketch { levels: Picked, from: Picked?, first_to: Choice }

fn Sketch.scale(self, id: Str) -> Scale {
  names = @levels.names()
  (worst, best) = (names[0], names[names.size - 1])
  scale = Scale {
    id,
    levels: names.map(name => ScaleLevel { name, credit: if name == worst { 0 } else { 100 } }),
  }

  old_names = @from?.names() else return scale
  var conversion: Conversion = Map.of(old_names, name => (name, [best]))
  lists: List<List<Text>> = [[worst], [best, best], [worst, best]]
  conversion[old_names[0]] = lists[@first_to % 3]
  Scale { ..scale, converts: [conversion] }
}

// No item is on the second scale.
fn sketched(pair: [Sketch; 2]) -> Design {
  item = Item { id: "q", text: "?", scale: "first", weight: 1 }
  Design {
    title: "t",
    scales: [pair[0].scale("first"), pair[1].scale("second")],
    sections: [Section { title: "s", weight: 1, items: [item] }],
  }
}

// The field of the first conversion that's for no version's scale, and isn't in the last version.
fn stray_conversion(draft: Design, versions: [Design]) -> Text? {
  for at, scale in draft.scales {
    conversion = scale.converts.first() else continue
    names = Set.of(conversion.keys())
    fits = versions.any(version => version.scales.any(each => { Set.of(each.names()) == names }))

    is_in_use = versions[versions.size - 1].scales.flat_map(each => each.converts).any(each => {
      Set.of(each.keys()) == names
        and names.all(name => Set.of(each[name]) == Set.of(conversion[name]))
    })

    if not fits and not is_in_use { return "scales[{at}].converts[0]" }
  }

  none
}

// Leads seldom start afresh.
type Redraft = afresh([Sketch; 2]) | swap_scales | reverse_levels | first_to(Choice)

test "through any history, a draft is refused just if it brings a conversion that fits no scale" (
  first: [Sketch; 2],
  steps: [(Redraft, Bool); 8],
) with scenarios {
  set_time_limit(5m)
  with_server(() => {
    mia = log_in("mia")
    var in_use = first, versions: List<Design> = [sketched(first)]
    drafts = "/forms/{mia.post("/forms", json.encode(versions[0])).text_at("id")}/drafts"
    for (step, is_adopted) in steps {
      var pair = in_use
      match step {
        :afresh(new) => pair = new
        :swap_scales => pair.reverse()
        :reverse_levels => pair[0].levels.is_reversed = not pair[0].levels.is_reversed
        :first_to(choice) => pair[0].first_to = choice
      }

      reply = mia.post(drafts, json.encode(sketched(pair)))
      if stray_conversion(sketched(pair), versions) is some(field) {
        expect reply.status() == 400 and reply.text_at("field") == field
        continue
      }

      expect reply.status() == 201
      if is_adopted {
        expect mia.post("{drafts}/{reply.text_at("id")}/adopt", "").status() == 201
        in_use = pair
        versions.push(sketched(pair))
      }
    }
  })
}
